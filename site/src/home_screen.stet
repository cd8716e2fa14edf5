// The first screen lists a person's gatherings.
import ../../src/home
import ./layout { Shell }

view HomeScreen() at "/" in Shell {
  live mine = await Server.home.list()

  <h1>"Your gatherings"</h1>
  <ul class="list">
    for summary in @mine { <li>{summary.title}</li> }
  </ul>
}
