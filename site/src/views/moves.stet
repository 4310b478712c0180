// One group's moves: the sum that they make, and who makes them and why.
import ../rules/causes { Cohort }
import ../rules/movement { Movement }
import ./chains { Chains }
import ./first_few { FirstFew }
import ./names { Names }

pub view Equation(moved: Movement) {
  <p class="equation">
    <span><b>{moved.before.size.with_commas()}</b>" "<small>"before"</small></span>
    " "<i>"+"</i>" "
    <span class.gain={not moved.arrivals.is_empty()}>
      <b>{moved.arrivals.size.with_commas()}</b>" "<small>"arriving"</small>
    </span>
    " "<i>"−"</i>" "
    <span class.loss={not moved.departures.is_empty()}>
      <b>{moved.departures.size.with_commas()}</b>" "<small>"leaving"</small>
    </span>
    " "<i>"="</i>" "
    <span><b>{moved.after.size.with_commas()}</b>" "<small>"after"</small></span>
  </p>
}

const cohorts_at_first = 50

// A list can give each of thousands of people a cause of their own, and drawing all those is slow.
pub view Cohorts(cohorts: List<Cohort>) {
  <FirstFew items={cohorts} at_first={cohorts_at_first}>
    view shown(first) {
      for cohort in first key cohort.people[0] {
        <div class="cohort">
          <h4 class.gain={cohort.is_arrival} class.loss={not cohort.is_arrival}>
            "{cohort.people.size.with_commas()} {if cohort.is_arrival { "arriving" } else { "leaving" }}"
          </h4>
          <div class="reasons">
            <Chains chains={cohort.chains}/>
            <Names people={cohort.people}/>
          </div>
        </div>
      }
    }
    view more(rest) {
      hidden = rest.sum(cohort => Int(cohort.people.size))
      "Show {hidden.with_noun("more person", "more people")}, with other causes"
    }
  </FirstFew>
}
