import icons { Icon }
import ../rules/estimate { Estimate }
import ../rules/way_rows { way_rows }
import ../store

pub view WaysList(estimate: Estimate) {
  <ul class="options">
    for i, row in way_rows(store.current, estimate) key i {
      <li class.chosen={row.is_chosen}>
        <div class="line">
          <span>
            <span class="name">{row.name}</span>
            if row.is_chosen {
              " " <span class="mark"><Icon name={icons.check}/>"Used"</span>
            }
          </span>
          <span class="sum">{row.total}</span>
        </div>
        if not row.notes.is_empty() { <small>{row.notes.join(" ")}</small> }
      </li>
    }
  </ul>
}
