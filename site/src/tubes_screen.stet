// All of the lab's tubes.
import icons { Icon }
import ../../src/account
import ../../src/tubes { ListedTube }
import ./layout { Shell }
import ./tube_forms { NewTubeDialog }

view Home() at "/" in Shell { <a href="/tubes">"See the tubes"</a> }

view TubesScreen() at "/tubes" in Shell {
  live all_tubes = await Server.tubes.list()
  live is_manager = await Server.account.is_manager()
  var is_adding = false

  <title>"Tubes"</title>
  <header>
    <h1>"Tubes"</h1>
    if @is_manager {
      <button on.click={@is_adding = true}><Icon name={icons.plus}/>"Add a tube"</button>
    }
  </header>
  if @all_tubes.is_empty() { <NoTubes/> }
  <div class="tube-cards">
    for tube in @all_tubes { <TubeCard tube={tube}/> }
  </div>
  if @is_adding { <NewTubeDialog on.close={@is_adding = false}/> }
}

pub view NoTubes() {
  <div class="empty">
    <Icon name={icons.cylinder}/>
    <h2>"No tubes yet"</h2>
    <p>"Once the lab manager has added the furnaces' tubes, everyone can reserve them."</p>
  </div>
}

view TubeCard(tube: ListedTube) {
  <article class="card stack tube-card">
    <h2>{tube.details.name}</h2>
    <p class="muted">"Up to {tube.details.max_temperature} °C"</p>
  </article>
}
