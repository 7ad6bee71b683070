import icons { Icon }
import ./state/studio
import ./views/stage { Stage }
import ./views/start { Start }

view Page() {
  <div class="page">
    <header class="masthead">
      <hgroup>
        <h1>"Wax and Dye Eggs"</h1>
        <p>"Design an egg, and get every step of making it."</p>
      </hgroup>
      <div class="tools">
        <button class="ghost" disabled={not studio.can_undo} on.click={studio.undo()}>
          <Icon name={icons.undo_2}/><span>"Undo"</span>
        </button>
        <button class="ghost" disabled={not studio.can_redo} on.click={studio.redo()}>
          <Icon name={icons.redo_2}/><span>"Redo"</span>
        </button>
      </div>
    </header>
    <main class="workshop">
      <Stage/>
      <div class="bench"><div class="sheet"><Start/></div></div>
    </main>
  </div>
}
