import ./picture/picture { Picture }
import ./picture/shots { Shot }
import ./rules/club { founding_tale }

view Page() {
  <main class="flow">
    <h1>"It Was This Big"</h1>
    <Picture tale={founding_tale} shot={Shot.of(:fish)}/>
  </main>
}
