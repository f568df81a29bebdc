// The Isolate panel, which has a screen for each stage of a job.
import icons { Icon }
import ../desk
import ../rules/normal { way_back }
import ./back_to_normal { BackToNormalScreen }
import ./burst_plan { BurstScreen }
import ./pipe_finder { PipeFinder }
import ./rows { StuckLists }
import ./unpiped { UnpipedSources }

pub view IsolatePanel() {
  <PipeFinder label="Report a burst" on.pick={desk.report_burst(value)}/>
  <UnpipedSources/>
  if desk.scenario.burst_pipe() is some(burst) and desk.plan is some(plan) {
    <BurstScreen burst={burst} plan={plan}/>
  } else if way_back(desk.network) is some(way) {
    <BackToNormalScreen way={way}/>
  } else {
    <IdleScreen/>
  }
}

view IdleScreen() {
  <div class="empty">
    <Icon name={icons.mouse_pointer_click}/>
    <h2>"No burst is reported"</h2>
    <p>"Click the pipe that has burst, or find it by its street."</p>
  </div>
  <StuckLists/>
}
