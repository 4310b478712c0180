// One group's moves: the sum that they make, and who makes them and why.
import ../rules/causes { Cohort }
import ../rules/movement { Movement }
import ./chains { Chains }
import ./names { Names }

pub view Equation(moved: Movement) {
  <p class="equation">
    <span><b>{moved.before.size}</b>" "<small>"before"</small></span>
    " "<i>"+"</i>" "
    <span class.gain={not moved.arrivals.is_empty()}>
      <b>{moved.arrivals.size}</b>" "<small>"arriving"</small>
    </span>
    " "<i>"−"</i>" "
    <span class.loss={not moved.departures.is_empty()}>
      <b>{moved.departures.size}</b>" "<small>"leaving"</small>
    </span>
    " "<i>"="</i>" "
    <span><b>{moved.after.size}</b>" "<small>"after"</small></span>
  </p>
}

pub view Cohorts(cohorts: List<Cohort>) {
  for cohort in cohorts key cohort.people[0] {
    <div class="cohort">
      <h4 class.gain={cohort.is_arrival} class.loss={not cohort.is_arrival}>
        "{cohort.people.size} {if cohort.is_arrival { "arriving" } else { "leaving" }}"
      </h4>
      <div class="reasons">
        <Chains chains={cohort.chains}/>
        <Names people={cohort.people}/>
      </div>
    </div>
  }
}
