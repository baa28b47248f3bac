// The live map of the shop.
import extra/zoomable { Zoomable }
import ../session
import ../sim/shop { Service }
import ./card { Card }
import ./layout

pub view ServiceMap() {
  <section class="panel map" aria-label="Service map">
    <Zoomable label="Map of the shop">
      <svg viewBox="0 0 {layout.width} {layout.height}" role="group" aria-label="Services">
        <path class="wire" d={layout.wire(none, :gateway).path()}/>
        for i, link in shop.links key i {
          <path
            class="wire"
            class.optional={link.is_optional}
            class.troubled={session.report.standing(link.callee) != :healthy}
            d={layout.wire(link.caller, link.callee).path()}
          />
        }
        <Customers/>
        for service in Service.all { <Card service={service}/> }
      </svg>
    </Zoomable>
  </section>
}

view Customers() {
  <g class="customers" transform="translate({layout.customers.x} {layout.customers.y})">
    <circle class="disc" r={layout.customers_radius}/>
    <circle class="figure" cy="-6" r="5.5"/>
    <path class="figure" d="M-10 12 a10 9 0 0 1 20 0"/>
    <text class="name" x="-36" y="-3">"Customers"</text>
    <text x="-36" y="15">"{session.settings.traffic}/s"</text>
  </g>
}
