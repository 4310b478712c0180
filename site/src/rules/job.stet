// The details of a job that a rule can ask about.

pub table Office | label: Str {
  london         | "London"
  berlin         | "Berlin"
  rotterdam      | "Rotterdam"
  new_york       | "New York"
  toronto        | "Toronto"
  singapore      | "Singapore"
}

pub table Family | label: Str    | role: Str            | chief: Str {
  engineering    | "Engineering" | "Engineer"           | "Chief Technology Officer"
  design         | "Design"      | "Designer"           | "Chief Design Officer"
  data_science   | "Data"        | "Data Analyst"       | "Chief Data Officer"
  sales          | "Sales"       | "Account Executive"  | "Chief Revenue Officer"
  support        | "Support"     | "Support Specialist" | "Chief Customer Officer"
  finance        | "Finance"     | "Accountant"         | "Chief Financial Officer"
  people         | "People"      | "People Partner"     | "Chief People Officer"
  legal          | "Legal"       | "Counsel"            | "General Counsel"
  operations     | "Operations"  | "Logistics Planner"  | "Chief Operating Officer"
  management     | "Management"  | "Business Partner"   | "Chief Executive Officer"
}

pub table Level | label: Str {
  junior        | "Junior"
  mid           | "Mid-level"
  senior        | "Senior"
  manager       | "Manager"
  director      | "Director"
  executive     | "Executive"
}

pub table Employment | label: Str {
  employee           | "Employee"
  contractor         | "Contractor"
  intern             | "Intern"
}

pub data Job { family: Family, level: Level, office: Office, employment: Employment }

pub fn Job.title(self) -> Text {
  match @level {
    :junior => "Junior {@family.role}"
    :mid => @family.role
    :senior => "Senior {@family.role}"
    :manager => "{@family.label} Manager"
    :director => "Director of {@family.label}"
    :executive => @family.chief
  }
}

pub table Field | label: Str {
  department    | "Department code"
  office        | "Office"
  family        | "Job family"
  level         | "Level"
  employment    | "Employment"
}
