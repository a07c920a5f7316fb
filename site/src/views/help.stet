import widgets/dialog

pub view Help(on.close) {
  <dialog.Dialog class="help" aria-label="How it works" on.close={on.close()}>
    <h2>"How it works"</h2>
    <p>
      "A mirror receives only what its source had finished copying when its own copy began. "
      "So one that starts five minutes too early stays a whole cycle behind."
    </p>
    <ul>
      <li>
        <strong>"Delays. "</strong>
        "The page tries a release at every minute of the day. All times are in UTC, and a copy "
        "that begins at the very minute that its source finishes gets the release."
      </li>
      <li>
        <strong>"Late copies. "</strong>
        "A copy may overrun by the tree's allowance, or by its mirror's own. Worst delays, limits and "
        "suggestions allow for that, while best and average delays have every copy on time. "
        "A mirror is at risk if a late copy at its source could make it begin too soon."
      </li>
      <li>
        <strong>"Connection limits. "</strong>
        "A limit is how many mirrors may copy from a server at once. "
        "Delays are worked out as if no copy is ever turned away."
      </li>
      <li>
        <strong>"Suggestions. "</strong>
        "They change only the starting times and sources of unlocked mirrors, and only to where a "
        "connection is free. They leave only as much slack as the allowances ask for."
      </li>
      <li>
        <strong>"Leaving a change out "</strong>
        "keeps that mirror as it is today, until the next search, while a lock stays in your tree. "
        "If other changes depend on it, the page asks before it leaves them out too."
      </li>
      <li>
        <strong>"Your tree "</strong>
        "is saved in this browser. To enter many mirrors, download the CSV, fill it in with a "
        "spreadsheet and open it again. Intervals, durations and allowances are in minutes. "
        "Allowances go under “late”, with the tree's in the origin's row."
      </li>
    </ul>
    <footer><button class="primary" on.click={on.close()}>"Close"</button></footer>
  </dialog.Dialog>
}
