import icons { Icon }
import widgets/dialog
import widgets/shortcuts
import widgets/tabs
import widgets/toasts
import widgets/tooltips
import ./state/editor
import ./state/focus { Tab }
import ./state/library
import ./state/shift
import ./state/workspace
import ./views/allowance { TreeAllowance }
import ./views/delay_table { DelayTable }
import ./views/host_form { HostForm }
import ./views/inspector { Inspector }
import ./views/suggestions { Suggestions }
import ./views/summary { Summary }
import ./views/timeline { Timeline }
import ./views/toolbar { Toolbar }

type Action = undo | redo | cancel_drag

const commands = [
  shortcuts.Command { id: Action.undo, label: "Undo", keys: "mod+z" },
  shortcuts.Command { id: Action.redo, label: "Redo", keys: "mod+shift+z" },
  shortcuts.Command { id: Action.cancel_drag, label: "Cancel a drag", keys: "escape" },
]

fn run(chosen: Action) {
  match chosen {
    :undo => workspace.step_back()
    :redo => workspace.step_forward()
    :cancel_drag => shift.cancel()
  }
}

view Page() {
  var listener = shortcuts.Listener()

  <div class="app" on.keydown={if @listener.press(event, commands) is some(chosen) { run(chosen) }}>
    <header class="masthead">
      <hgroup>
        <h1><Icon name={icons.timer_reset}/>"How Stale Is That Mirror"</h1>
        <p>
          "Find the longest that a release can take to reach each mirror, then shorten it."
          if library.is_example { " " <span class="badge">"Example tree"</span> }
        </p>
      </hgroup>
      <Toolbar/>
    </header>
    <main>
      <div class="overview-row">
        <Summary/>
        <TreeAllowance/>
      </div>
      <tabs.Tabs
        id="views"
        aria-label="Views"
        items={Tab.all}
        selected={focus.tab}
        on.select={focus.open(value)}
      >
        view label(tab) {
          <Icon
            name={match tab {
              :trace => icons.git_branch
              :delays => icons.table_2
              :suggestions => icons.sparkles
            }}
          />
          {tab.label}
        }
      </tabs.Tabs>
      <tabs.Panel id="views">
        match focus.tab {
          :trace => <div class="trace"><Timeline/><Inspector/></div>
          :delays => <DelayTable/>
          :suggestions => <Suggestions/>
        }
      </tabs.Panel>
    </main>
    if editor.form is some(opened) { <HostForm opened={opened}/> }
    <dialog.ConfirmDialog/>
    <toasts.ToastList/>
    <tooltips.Tooltips/>
  </div>
}
