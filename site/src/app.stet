// The page. Its rules are in sim/, its state is in session.stet, and its parts are in views/.
import site
import ./session
import ./views/call_tree { CallTree }
import ./views/charts { Charts }
import ./views/coach { Coach }
import ./views/console { Diagnosis }
import ./views/controls { Controls }
import ./views/map { ServiceMap }
import ./views/requests { Requests }
import ./views/top_bar { TopBar }

const config = site.Config { base: "./" }

view Page() {
  <div class="app">
    <TopBar/>
    <Coach/>
    <main>
      <Controls/>
      <div class="middle">
        <ServiceMap/>
        <Charts/>
      </div>
      <div class="findings">
        <Diagnosis/>
        <Requests/>
      </div>
    </main>
    if session.opened is some(request) { <CallTree key={request.id} request={request}/> }
  </div>
}
