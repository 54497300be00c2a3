import icons { Icon }
import ../rules/estimate { Estimate }
import ../rules/options { options }
import ../store

pub view OptionsList(estimate: Estimate) {
  <ul class="options">
    for i, option in options(store.current, estimate) key i {
      <li class.chosen={option.is_chosen}>
        <div class="line">
          <span>
            <span class="name">{option.name}</span>
            if option.is_chosen {
              " " <span class="mark"><Icon name={icons.check}/>"Used"</span>
            }
          </span>
          <span class="sum">{option.total}</span>
        </div>
        if not option.notes.is_empty() { <small>{option.notes.join(" ")}</small> }
      </li>
    }
  </ul>
}
