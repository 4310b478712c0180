// A company that's small enough to work out by hand.
//
//   Ada (HQ-1)
//     Ben (ENG-1)
//       Cy (ENG-1)
//         Dee (ENG-1, a contractor)
//     Eve (SAL-1)
//       Flo (SAL-1, in Berlin)
import ./directory { Department, Directory, Person }
import ./groups { Clause, Condition, Group, Rule }
import ./job { Job }
import ./roster { Company }

pub const ada = 0
pub const ben = 1
pub const cy = 2
pub const dee = 3
pub const eve = 4
pub const flo = 5

pub const engineering = 1
pub const sales = 2

pub const engineers = 10    // Ben, Cy and Dee.
pub const contractors = 11  // Dee.
pub const deployers = 12    // Engineers who aren't contractors: Ben and Cy.
pub const visitors = 13     // Whoever isn't a deployer: Ada, Dee, Eve and Flo.
pub const bens_team = 14    // Cy and Dee.

pub fn has(condition: Condition) -> Clause { Clause { condition } }

pub fn lacks(condition: Condition) -> Clause { Clause { condition, is_negated: true } }

pub fn all_of(name: Str, clauses: List<Clause>) -> Group {
  Group { name, rule: Rule { mode: :all, clauses } }
}

pub fn small_company() -> Company {
  job = Job { family: :engineering, level: :mid, office: :london, employment: :employee }
  departments: List<Department> = [
    Department { code: "HQ-1", name: "Head Office" },
    Department { code: "ENG-1", name: "Engineering" },
    Department { code: "SAL-1", name: "Sales" },
  ]
  people: List<Person> = [
    Person { number: 1, name: "Ada", department: 0, manager: none, job },
    Person { number: 2, name: "Ben", department: engineering, manager: ada, job },
    Person { number: 3, name: "Cy", department: engineering, manager: ben, job },
    Person {
      number: 4,
      name: "Dee",
      department: engineering,
      manager: cy,
      job: Job { ..job, employment: :contractor },
    },
    Person { number: 5, name: "Eve", department: sales, manager: ada, job },
    Person {
      number: 6,
      name: "Flo",
      department: sales,
      manager: eve,
      job: Job { ..job, office: :berlin },
    },
  ]

  source = Directory {
    departments: Map.of([0, 1, 2], id => (id, departments[id])),
    people: Map.of(people, person => (person.number - 1, person)),
  }

  // They're listed before the groups that they depend on, to show that this doesn't matter.
  var company = Company { directory: source, groups: Map() }
  company.groups[visitors] = all_of("Visitors", [lacks(:member_of(deployers))])
  company.groups[deployers] =
    all_of("Deployers", [has(:member_of(engineers)), lacks(:member_of(contractors))])
  company.groups[engineers] = all_of("Engineers", [has(:detail(:department, ["ENG-1"]))])
  company.groups[contractors] = all_of("Contractors", [has(:detail(:employment, ["Contractor"]))])
  company.groups[bens_team] = all_of("Ben's team", [has(:under(ben))])
  company
}
