// The running order.
import ../desk
import ./part_card { PartCard }

pub view Story() {
  <ul class="story">
    for row in desk.rows key row.item.id { <li><PartCard row={row}/></li> }
  </ul>
}
