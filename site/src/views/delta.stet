// Arrivals and departures, as in "+3 −12". It leaves out whichever is zero.
pub view Delta(arrivals: Int, departures: Int) {
  <span class="delta">
    if arrivals > 0 { <b class="gain">"+{arrivals.with_commas()}"</b> }
    if arrivals > 0 and departures > 0 { " " }
    if departures > 0 { <b class="loss">"−{departures.with_commas()}"</b> }
  </span>
}
