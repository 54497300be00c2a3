import icons { Icon }
import site
import widgets/dialog
import widgets/toasts
import ./lists/lists_screen { ListsScreen }

const config = site.Config { base: "./" }

view Page() {
  <div class="shell">
    <header>
      <a class="brand" href="?"><Icon name={icons.leaf}/>"Funeral Prices Side by Side"</a>
    </header>
    <main class="flow"><ListsScreen/></main>
    <dialog.ConfirmDialog/>
    <toasts.ToastList/>
  </div>
}
