import icons { Icon }
import ../store

pub table Step | title: Str    | invitation: Str {
  lists        | "Price lists" | "Enter the price lists"
  wishes       | "Wishes"      | "Choose what you’d like"
  compare      | "Compare"     | "Compare the homes"
  print        | "Print"       | "Get the sheets to print"
}

pub view NextStep(after: Step) {
  next = Step.all.get(Int(after) + 1) else return

  <div class="row screen-only">
    <a
      class="button end"
      class.primary={not store.current.homes.is_empty()}
      href="?step={next.name}"
    >
      {next.invitation}<Icon name={icons.arrow_right}/>
    </a>
  </div>
}
