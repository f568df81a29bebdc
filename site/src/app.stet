import icons { Icon }
import widgets/toasts
import ./map/board { Board }
import ./panels/isolate { IsolatePanel }

view Page() {
  <div class="room">
    <header>
      <h1><Icon name={icons.droplets}/>"Which Valves to Close"</h1>
    </header>
    <main>
      <Board/>
      <aside class="panel"><IsolatePanel/></aside>
    </main>
    <toasts.ToastList/>
  </div>
}
