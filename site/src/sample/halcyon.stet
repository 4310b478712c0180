// The groups that Halcyon Freight starts with.
import ../rules/groups { Clause, Group, Groups, Rule }
import ../rules/job { Field }
import ../rules/roster { Company }
import ./staff { Chief }

// A group's position here is its id.
pub table Sample | title: Str           | grants: Str {
  platform       | "Platform Engineers" | "The platform team's channels and wiki"
  product        | "Product Engineers"  | "Feature flags and app store builds"
  security       | "Security Team"      | "Audit logs and the scanner"
  contingent     | "Contingent Workers" | "Badges that expire after 90 days"
  managers       | "People Managers"    | "Reviews and time-off approvals"
  europe         | "European Staff"     | "Works council notices"
  revenue        | "Revenue Org"        | "Forecasts and the price book"
  support        | "Support Desk"       | "The ticket queue"
  finance        | "Finance Team"       | "The general ledger"
  engineers      | "All Engineers"      | "The engineering mailing list"
  console        | "Cloud Console"      | "Signing in to the cloud provider"
  leads          | "Platform Leads"     | "Capacity planning"
  vendors        | "Platform Vendors"   | "The vendor VPN"
  payroll        | "Payroll Access"     | "Salaries and bank details"
  crm            | "CRM Users"          | "Customer accounts"
  budgets        | "Budget Approvers"   | "Approving purchase orders"
  production     | "Production Access"  | "A shell on live servers"
  source         | "Source Code"        | "Pushing to the repositories"
  billing        | "Cloud Billing"      | "The cloud provider's invoices"
  eu_data        | "EU Customer Data"   | "Records of European customers"
  call_europe    | "On-call Europe"     | "The daytime rota"
  call_americas  | "On-call Americas"   | "The overnight rota"
  databases      | "Database Admins"    | "Writing to live databases"
  releases       | "Release Approvers"  | "Signing off a deploy"
  staging        | "Staging Only"       | "Test servers, but not live ones"
  laptops        | "Locked Laptops"     | "A laptop without admin rights"
  pager          | "Incident Pager"     | "Being woken at three in the morning"
  break_glass    | "Break-glass Keys"   | "The root keys, in an emergency"
}

table rule_for(group: Sample) -> Rule {
  :platform      => all_of([with_code(["ENG-410"])])
  :product       => all_of([with_code(["ENG-420", "ENG-430"])])
  :security      => all_of([with_code(["ENG-450"])])
  :contingent    => all_of([one_of(:employment, ["Contractor", "Intern"])])
  :managers      => all_of([one_of(:level, ["Manager", "Director", "Executive"])])
  :europe        => all_of([one_of(:office, ["London", "Berlin", "Rotterdam"])])
  :revenue       => all_of([under(:revenue)])
  :support       => all_of([under(:customer)])
  :finance       => all_of([with_code(["FIN-110", "FIN-120"])])
  :engineers     => any_of([inside(:platform), inside(:product), inside(:security)])
  :console       => all_of([inside(:platform), outside(:contingent)])
  :leads         => all_of([inside(:platform), inside(:managers)])
  :vendors       => all_of([inside(:platform), inside(:contingent)])
  :payroll       => all_of([with_code(["FIN-120", "PEO-130"]), outside(:contingent)])
  :crm           => any_of([inside(:revenue), inside(:support)])
  :budgets       => all_of([inside(:managers), outside(:finance)])
  :production    => all_of([inside(:console), none_of(:level, ["Junior"])])
  :source        => all_of([inside(:engineers), none_of(:employment, ["Intern"])])
  :billing       => all_of([inside(:console), inside(:leads)])
  :eu_data       => all_of([inside(:crm), inside(:europe), one_of(:employment, ["Employee"])])
  :call_europe   => all_of([inside(:production), one_of(:office, ["London", "Berlin"])])
  :call_americas => all_of([inside(:production), one_of(:office, ["New York", "Toronto"])])
  :databases     => all_of([inside(:production), with_code(["ENG-410"]), one_of(:level, ["Senior"])])
  :releases      => all_of([inside(:production), inside(:leads)])
  :staging       => all_of([inside(:source), outside(:production)])
  :laptops       => all_of([outside(:source)])
  :pager         => any_of([inside(:call_europe), inside(:call_americas)])
  :break_glass   => all_of([inside(:databases), inside(:call_europe)])
}

fn all_of(clauses: List<Clause>) -> Rule { Rule { mode: :all, clauses } }

fn any_of(clauses: List<Clause>) -> Rule { Rule { mode: :any, clauses } }

fn one_of(field: Field, values: List<Text>) -> Clause {
  Clause { condition: :detail(field, values) }
}

fn none_of(field: Field, values: List<Text>) -> Clause {
  Clause { ..one_of(field, values), is_negated: true }
}

fn with_code(codes: List<Text>) -> Clause { one_of(:department, codes) }

fn under(chief: Chief) -> Clause { Clause { condition: :under(Int(chief)) } }

pub fn inside(group: Sample) -> Clause { Clause { condition: :member_of(Int(group)) } }

pub fn outside(group: Sample) -> Clause { Clause { ..inside(group), is_negated: true } }

pub fn sample_groups() -> Groups {
  Map.of(
    Sample.all,
    it => (Int(it), Group { name: it.title, grants: it.grants, rule: rule_for(it) }),
  )
}

pub fn company() -> Company {
  Company { directory: staff.halcyon_directory(), groups: sample_groups() }
}
