// The live map of the shop.
import extra/zoomable { Zoomable }
import ../session
import ../sim/departures { Kind }
import ../sim/shop { Service }
import ./card { Card }
import ./dots
import ./layout

pub view ServiceMap() {
  <section class="panel map" aria-label="Service map">
    <Zoomable label="Map of the shop">
      <svg viewBox="0 0 {layout.width} {layout.height}" role="group" aria-label="Services">
        <path class="wire" d={layout.wire(none, :gateway).path()}/>
        for i, link in shop.links key i {
          <path
            class="wire"
            class.optional={link.is_optional}
            class.troubled={session.report.standing(link.callee) != :healthy}
            d={layout.wire(link.caller, link.callee).path()}
          />
        }
        for kind in Kind.all { <Dots kind={kind}/> }
        <Key/>
        <Customers/>
        for service in Service.all { <Card service={service}/> }
      </svg>
    </Zoomable>
  </section>
}

view Customers() {
  <g class="customers" transform="translate({layout.customers.x} {layout.customers.y})">
    <circle class="disc" r={layout.customers_radius}/>
    <circle class="figure" cy="-6" r="5.5"/>
    <path class="figure" d="M-10 12 a10 9 0 0 1 20 0"/>
    <text class="name" x="-36" y="-3">"Customers"</text>
    <text x="-36" y="15">"{session.settings.traffic}/s"</text>
  </g>
}

view Dots(kind: Kind) {
  <path class="dots {kind.name}" d={dots.path(session.world.sent, kind, session.world.now())}/>
}

view Key() {
  <g class="key" transform="translate(716 24)">
    for i, kind in Kind.all key i {
      <path class="sample {kind.name}" d="M0 {i * 19}h0"/>
      <text x="12" y={i * 19 + 4}>{kind.label}</text>
    }
  </g>
  <g class="key" transform="translate(14 486)">
    <rect class="busy" y="-4" width="16" height="7" rx="2"/>
    <text x="24" y="4">"Busy for a waiting caller"</text>
    <rect class="abandoned" y="15" width="16" height="7" rx="2"/>
    <text x="24" y="23">"Busy for a caller who gave up"</text>
    <path class="optional" d="M0 38h16"/>
    <text x="24" y="42">"Optional call"</text>
  </g>
}
