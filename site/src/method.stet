// What the page assumes, for anyone who wants to check its sums.
pub view Method() {
  <details class="method">
    <summary>"How it's worked out, and what it leaves out"</summary>
    <ul>
      <li>
        "The gas for a minute is each diver's surface rate × (1 + depth ÷ 10). Swims count too."
      </li>
      <li>
        "A tank's reserve is what you and your buddy would breathe from it, both faster than usual. "
        "You sort things out where you are, rise at the ascent limit, and make a safety stop if you "
        "start from 5 m or deeper. What you want left at the surface is added on."
      </li>
      <li>
        "Each reserve is rounded up to a whole bar, and checked against its tank at every second. "
        "The gauges and the available minutes are rounded down."
      </li>
      <li>
        "A leaving pressure on the slate is the least, in whole bar, with which that diver can leave "
        "the subject, dive the rest as planned and never be below the reserve. The slate rounds "
        "that and the reserve up to a mark on that diver's gauge, at 14.504 psi to the bar."
      </li>
      <li>
        "It assumes seawater at sea level, an ideal gas and steady breathing. Cold, current, effort "
        "and filling your jacket all take more, and above 200 bar a tank holds less than this counts."
      </li>
      <li>
        "Your buddy is taken to dive the same profile as you. There's nothing here about "
        "decompression, no-stop limits, oxygen or narcosis."
      </li>
    </ul>
  </details>
}
