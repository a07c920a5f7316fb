// The suggested plan. The search runs while its tab is open, and starts again after any change.
import browser
import storage
import widgets/dialog
import ../rules/changes
import ../rules/network { Name }
import ../rules/plan { Plan }
import ../rules/selection { Selection }
import ../search/goal { Effort, Options }
import ../search/search { Search }
import ../search/ties { Harm, Move }
import ./focus
import ./workspace

// The search lets the page draw and take clicks this often.
const time_slice = 25ms

pub var options = Options {}

// A plan, less what's left out, with the options that it was found for.
data Finding { selection: Selection, options: Options }

var found: Finding? = none

// The figures, the change lists and Apply all go by this one plan.
pub live plan: Plan? = @found?.selection.plan
pub live full_plan: Plan? = @found?.selection.full
pub live left_out: List<Name> = @found.map(it => it.selection.left_out()) else []
pub live outcomes = @found.map(it => changes.outcomes(it.selection)) else []

// Applying a plan overwrites the schedules that its lists start from, so they can't be worked out
// again. The last applied plan's are kept as text.
live kept_lists = storage.slot<Text>("applied-changes", "")
pub live has_kept_lists = not @kept_lists.value.is_empty()

// A plan stays on show once it's applied, since its change lists may still have to be sent.
pub type Stage = searching | ready | applied

pub live stage: Stage = match @found {
  some(last) if last.options != @options => :searching
  some(last) if last.selection.plan.before == workspace.network => :ready
  some(last) if last.selection.plan.after == workspace.network => :applied
  else => :searching
}

// A plan that can be applied starts from the tree on screen, and was checked for today's settings.
tested claim if @stage == :ready {
  @plan is some(shown)
    and shown.before == workspace.network
    and shown.may_change_sources == @options.may_change_sources
}

// The figures and the lists are drawn from the outcomes, and Apply makes the plan's tree.
tested claim if @plan is some(shown) { @outcomes.map(it => it.now.mirror) == shown.after.mirrors }

task find_plan {
  run while focus.tab == :suggestions and @stage == :searching
  restart on workspace.network, @options

  // allow(stops-itself): after a Redo the tree may be the full plan's, which needs no search.
  put_all_back()
  if @stage != :searching { return }

  var searcher = Search(workspace.network, @options), pause_at = Clock.monotonic() + time_slice
  while searcher.step() {
    if Clock.monotonic() < pause_at { continue }
    await sleep(1ms)
    pause_at = Clock.monotonic() + time_slice
  }

  @found = Finding { selection: Selection.whole(searcher.plan()), options: @options }
}

fn put_all_back() {
  if @found is some(last) and not @left_out.is_empty() {
    @found = Finding { ..last, selection: Selection.whole(last.selection.full) }
  }
}

// If other changes have to go with this mirror's, this asks first. Returns whether it was done.
pub fn leave_out_or_put_back(move: Move, name: Name) -> Bool {
  current = @found else return false
  proposal = ties.propose(current.selection, move, name)
  if proposal.harm is some(harm) and not await agrees(move, name, harm, proposal.others) {
    return false
  }

  // Another tab may have changed the tree while the question was open.
  if @stage != :ready or @found != current { return false }
  @found = Finding { ..current, selection: proposal.selection }
  true
}

fn agrees(move: Move, name: Str, harm: Harm, others: [Name]) -> Bool {
  count = others.size + 1
  changes_too = "{if others.size == 1 { "change" } else { "changes" }} for {others.join(", ")}"
  await dialog.confirm(
    "{move.label} {count} changes together?",
    detail: "If only {name}'s change were {move.done}, {harm.in_words()}. To avoid that, the {changes_too} can be {move.done} too.",
    accept: if count == 2 { "{move.label} both" } else { "{move.label} all {count}" },
  )
}

pub fn set_effort(effort: Effort) { @options.effort = effort }

pub fn allow_new_sources(is_allowed: Bool) { @options.may_change_sources = is_allowed }

pub fn apply() {
  if @stage == :ready and @plan is some(current) {
    workspace.change_to(current.after)
    @kept_lists.set(all_messages())
  }
}

pub fn download_lists() { Files.download(File([all_messages()], "mirror-changes.txt")) }

pub fn download_kept_lists() {
  Files.download(File([@kept_lists.value], "applied-changes.txt"))
}

fn all_messages() -> Text {
  changes.by_volunteer(@outcomes).map(it => it.message()).join("\n\n")
}

pub fn search_again() { @found = none }
