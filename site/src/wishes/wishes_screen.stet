// The second step, where the family ticks what it wants.
import ../parts/name_form { NameForm }
import ../rules/items { Group, Item }
import ../store
import ./guidance { Reminders, RunningTotals, StartingPoints }
import ./wish { Wish }

pub view WishesScreen() {
  live choices = items.in_order(items.standard_items() + store.current.own_items)

  <header>
    <hgroup>
      <h1>"What would you like?"</h1>
      <p>"Start from a usual list, or tick your own. Required fees are added for you."</p>
    </hgroup>
  </header>
  <StartingPoints/>
  <div class="with-aside">
    <div class="stack">
      for group in Group.all if group != :required {
        <section class="panel">
          <h2>{group.title}</h2>
          if group == :outside {
            <p class="muted">
              "These are paid to someone else. A price that you enter here counts at every home "
              "that doesn’t list its own."
            </p>
          }
          for item in @choices if item.group() == group key item { <Wish item={item}/> }
          <OwnWishForm group={group}/>
        </section>
      }
    </div>
    <aside class="stack"><RunningTotals/><Reminders/></aside>
  </div>
}

view OwnWishForm(group: Group) {
  live taken = store.current.item_names()

  if group == :extras {
    <NameForm
      label="Something else from the funeral home"
      example="Such as a room for a reception"
      button="Add wish"
      taken={@taken}
      on.add={store.change(plan => plan.add_own_item(:own(value)))}
    />
  } else if group == :outside {
    <NameForm
      label="Another outside cost"
      example="Such as an organist"
      button="Add cost"
      taken={@taken}
      on.add={store.change(plan => plan.add_own_item(:own_outside(value)))}
    />
  }
}
