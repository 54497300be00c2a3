// The foot of the page, where the family can save its work to a file, open one, or erase it all.
import browser
import icons { Icon }
import router
import uploads
import widgets/dialog
import widgets/toasts
import ./parts/keep_typing { may_leave }
import ./rules/plan_file
import ./store

pub view Keeping() {
  <footer class="screen-only">
    <p class="muted">
      if store.is_example {
        "The example lasts only as long as this tab. "
      } else {
        "Your work is kept in this browser only. "
      }
      "The explanations follow practice in the United States."
    </p>
    if not store.is_example {
      <button class="ghost small" disabled={not store.has_own_work} on.click={download()}>
        <Icon name={icons.download}/>"Save to a file"
      </button>
      <uploads.FileButton
        class="ghost small"
        accept=".json"
        multiple={false}
        on.files={for file in value { open_file(file) }}
      >
        <Icon name={icons.folder_open}/>"Open a file"
      </uploads.FileButton>
      <button class="ghost small" on.click={erase()}>
        <Icon name={icons.eraser}/>"Erase everything"
      </button>
    }
  </footer>
}

fn download() {
  Files.download(File([plan_file.write(store.current)], "funeral-prices.json"))
}

action open_file(file: File) {
  queue if running

  opened = plan_file.read(await Files.read_text(file) else "") else {
    toasts.show("That isn’t a file that was saved from this page.", kind: :error)
    return
  }

  if store.has_own_work {
    detail = "It will replace the price lists and wishes that are here now."
    if not await dialog.confirm(
      "Open this file?",
      detail: detail,
      accept: "Replace",
      is_destructive: true,
    ) {
      return
    }
  } else if not await may_leave() {
    return
  }

  store.replace_own(opened)
  router.push("?step=compare")
}

action erase() {
  skip if running

  detail = "Your price lists and wishes will be gone from this browser."
  if await dialog.confirm(
    "Erase everything?",
    detail: detail,
    accept: "Erase",
    is_destructive: true,
  ) {
    store.erase_own()
    router.push("?")
  }
}
