// The directory of Halcyon Freight, which is made up. It comes out the same every time.
import random { Rng }
import ../rules/directory { Department, Directory, People, Person, PersonId }
import ../rules/job { Employment, Family, Job, Level, Office }

// The executives are hired first, so these are their ids.
pub table Chief | family: Family {
  executive     | :management
  technology    | :engineering
  revenue       | :sales
  customer      | :support
  operating     | :operations
  financial     | :finance
  people        | :people
  legal         | :legal
}

// A unit's position here is its department's id. Its size counts its director and managers.
pub table Unit | code: Str | title: Str | family: Family | chief: Chief | size: Int
    | offices: [Office] {
  head_office | "HQ-100"  | "Executive Office"     | :management   | :executive  | 6   | [:london]
  platform    | "ENG-410" | "Platform Engineering" | :engineering  | :technology | 46  | [:london, :berlin, :toronto]
  routing     | "ENG-420" | "Routing Engineering"  | :engineering  | :technology | 54  | [:berlin, :new_york]
  mobile      | "ENG-430" | "Mobile Apps"          | :engineering  | :technology | 32  | [:toronto, :singapore]
  security    | "ENG-450" | "Security"             | :engineering  | :technology | 14  | [:london, :new_york]
  analytics   | "DAT-510" | "Data and Analytics"   | :data_science | :technology | 26  | [:berlin, :toronto]
  design      | "DES-520" | "Product Design"       | :design       | :technology | 18  | [:london, :new_york]
  europe      | "SAL-210" | "Sales Europe"         | :sales        | :revenue    | 52  | [:london, :berlin, :rotterdam]
  americas    | "SAL-220" | "Sales Americas"       | :sales        | :revenue    | 44  | [:new_york, :toronto]
  asia        | "SAL-230" | "Sales Asia Pacific"   | :sales        | :revenue    | 24  | [:singapore]
  support     | "SUP-310" | "Customer Support"     | :support      | :customer   | 68  | [:rotterdam, :toronto, :singapore]
  fleet       | "OPS-610" | "Fleet Operations"     | :operations   | :operating  | 108 | [:rotterdam, :singapore, :new_york]
  customs     | "OPS-620" | "Customs"              | :operations   | :operating  | 36  | [:rotterdam, :singapore]
  accounting  | "FIN-110" | "Accounting"           | :finance      | :financial  | 24  | [:london, :new_york]
  payroll     | "FIN-120" | "Payroll"              | :finance      | :financial  | 9   | [:london]
  people      | "PEO-130" | "People Operations"    | :people       | :people     | 20  | [:london, :toronto]
  legal       | "LEG-140" | "Legal"                | :legal        | :legal      | 11  | [:london, :new_york]
}

const given_names = """
  Aisha Alejandro Amara Anders Anika Ben Camille Chidi Clara Daniel Dmitri Elena Emeka Farah Felix
  Freya Grace Hana Hugo Imani Ines Isaac Jamal Jonas Julia Kai Kenji Lars Layla Leo Lucia Malik
  Marta Mateo Mei Nadia Nikhil Noor Olga Omar Oscar Priya Rafael Rosa Ruth Samir Sanne Sofia Tariq
  Theo Tomas Uma Victor Wei Yara Yusuf Zoë
  """

const family_names = """
  Abara Ahmed Almeida Bakker Banerjee Berg Campbell Castillo Chen Cohen Costa Diallo Dubois Eriksen
  Fischer García Haddad Hughes Ito Jansen Kaplan Kim Kowalski Lindqvist Mensah Moreau Müller Murphy
  Nair Nakamura Nguyen Novak Okafor Osei Park Patel Petrov Quinn Rahman Reyes Rossi Sato Silva Singh
  Tan Torres Visser Walsh Weber Yilmaz Zhang
  """

const people_per_team = 9

type Recruiter { rng: Rng, unused_names: List<Text>, people: People = Map() }

pub fn halcyon_directory() -> Directory {
  var recruiter = Recruiter()
  for chief in Chief.all {
    job = Job { family: chief.family, level: :executive, office: :london, employment: :employee }
    _ = recruiter.hire(
      :head_office,
      if chief == :executive { none } else { Int(Chief.executive) },
      job,
    )
  }

  for unit in Unit.all { recruiter.fill(unit) }
  departments =
    Map.of(Unit.all, unit => (Int(unit), Department { code: unit.code, name: unit.title }))
  Directory { departments, people: recruiter.people }
}

fn Recruiter.new() -> Recruiter {
  var rng = random.new(410), names = List<Text>()
  for given in given_names.words() {
    for family in family_names.words() { names.push("{given} {family}") }
  }

  rng.shuffle(edit names)
  Recruiter { rng, unused_names: names }
}

fn Recruiter.hire(edit self, unit: Unit, manager: PersonId?, job: Job) -> PersonId {
  name = @unused_names.pop() else panic("there are more names than people")
  id = @people.size
  @people[id] = Person { number: id + 1, name, department: Int(unit), manager, job }
  id
}

// Hires a director, and then teams that each have a manager and share an office.
fn Recruiter.fill(edit self, unit: Unit) {
  lead = Job {
    family: unit.family,
    level: :director,
    office: unit.offices[0],
    employment: :employee,
  }

  director = @hire(unit, Int(unit.chief), lead)
  var manager = director
  for seat in 0..unit.size - 1 {
    office = unit.offices[(seat / people_per_team) % unit.offices.size]
    if seat % people_per_team == 0 {
      manager = @hire(unit, director, Job { ..lead, level: :manager, office })
    } else {
      (level, employment) = draw_terms(edit @rng)
      _ = @hire(unit, manager, Job { family: unit.family, level, office, employment })
    }
  }
}

fn draw_terms(edit rng: Rng) -> (Level, Employment) {
  match rng.below(100) {
    0..=4 => (:junior, :intern)
    5..=12 => (:mid, :contractor)
    13..=17 => (:senior, :contractor)
    18..=33 => (:junior, :employee)
    34..=69 => (:mid, :employee)
    else => (:senior, :employee)
  }
}
