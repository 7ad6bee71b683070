import icons { Icon }
import widgets/dialog
import widgets/shortcuts
import widgets/tabs
import widgets/toasts
import widgets/tooltips
import ./state/bench { Tab }
import ./state/sharing
import ./state/studio
import ./views/band_editor { BandEditor }
import ./views/band_list { BandList }
import ./views/dyes { Dyes }
import ./views/guide { Guide }
import ./views/stage { Stage }
import ./views/start { Start }

type Shortcut = undo | redo

const commands: List<shortcuts.Command<Shortcut>> = [
  shortcuts.Command { id: :undo, label: "Undo", keys: "mod+z" },
  shortcuts.Command { id: :redo, label: "Redo", keys: "mod+shift+z" },
  shortcuts.Command { id: :redo, label: "Redo", keys: "mod+y" },
]

view Page() {
  var listener = shortcuts.Listener()

  <div
    class="page"
    on.keydown={match @listener.press(event, commands) {
      some(:undo) => studio.undo()
      some(:redo) => studio.redo()
      none => {}
    }}
  >
    <Masthead/>
    <main class="workshop">
      <Stage/>
      <Bench/>
    </main>
    <tooltips.Tooltips/>
    <toasts.ToastList/>
    <dialog.ConfirmDialog/>
  </div>
}

view Masthead() {
  <header class="masthead">
    <hgroup>
      <h1>"Wax and Dye Eggs"</h1>
      <p>"Design an egg, and get every step of making it."</p>
    </hgroup>
    <div class="tools">
      <button
        class="ghost"
        aria-label="Undo"
        disabled={not studio.can_undo}
        on.click={studio.undo()}
      >
        <Icon name={icons.undo_2}/><span>"Undo"</span>
      </button>
      <button
        class="ghost"
        aria-label="Redo"
        disabled={not studio.can_redo}
        on.click={studio.redo()}
      >
        <Icon name={icons.redo_2}/><span>"Redo"</span>
      </button>
      <button class="ghost" aria-label="Copy link" on.click={sharing.copy_link()}>
        <Icon name={icons.link}/><span>"Copy link"</span>
      </button>
      <button class="ghost" aria-label="Save picture" on.click={sharing.save_picture()}>
        <Icon name={icons.image_down}/><span>"Save picture"</span>
      </button>
    </div>
  </header>
}

view Bench() {
  <div class="bench">
    <tabs.Tabs
      id="bench"
      aria-label="Design"
      items={Tab.all}
      selected={bench.tab}
      on.select={bench.open(value)}
    >
      view label(tab) { {tab.title} }
    </tabs.Tabs>
    <tabs.Panel id="bench" class="sheet" key={bench.tab}>
      match bench.tab {
        :start => <Start/>
        :bands => {
          <BandList/>
          <BandEditor/>
        }
        :dyes => <Dyes/>
        :guide => <Guide/>
      }
    </tabs.Panel>
  </div>
}
