import ./snore
import ./views/house { House }

var time = 0

task breathe {
  loop { @time = (await Window.next_frame()).to_int() else 0 }
}

view Page() {
  <main><House time={0} breath={snore.breath_at(@time, :foghorn)} is_awake={false}/></main>
}
