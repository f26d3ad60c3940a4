// What surrounds every screen: the bar, the notices and the dialogs.
import icons { Icon }
import router
import widgets/dialog
import widgets/toasts
import ../desk
import ./review_dialog { ReviewDialog }

pub view Frame(children: view()) {
  live section = router.segments().first() else "employees"

  <div class="shell">
    <header class.revised={desk.round is not none}>
      <a class="brand" href="/"><Icon name={icons.scale}/>"Pay Stubs and Year End"</a>
      <nav>
        <a href="/" aria-current={if @section == "employees" { "page" }}>
          <Icon name={icons.table_2}/>
          "Statements"
        </a>
        <a href="/rules" aria-current={if @section == "rules" { "page" }}>
          <Icon name={icons.sliders_horizontal}/>
          "Rules"
        </a>
        <a
          href="/corrections"
          aria-label="Corrections"
          aria-current={if @section == "corrections" { "page" }}
        >
          <Icon name={icons.list_checks}/>
          "Corrections"
          if not desk.review.entries.is_empty() {
            <span class="badge primary">"{desk.review.entries.size}"</span>
          }
        </a>
        <a href="/totals" aria-current={if @section == "totals" { "page" }}>
          <Icon name={icons.sigma}/>
          "Totals"
        </a>
        if desk.round is not none {
          <a href="/comparison" aria-current={if @section == "comparison" { "page" }}>
            <Icon name={icons.git_compare_arrows}/>
            "Comparison"
          </a>
        }
        <a href="/files" aria-current={if @section == "files" { "page" }}>
          <Icon name={icons.folder_open}/>
          "Files"
        </a>
      </nav>
      <div class="muted wide-only">
        "{desk.books.company} · {desk.books.year}"
        if desk.round is not none { " · {desk.draft_name}" }
      </div>
    </header>
    <main class="flow">
      <StorageNotice/>
      children()
    </main>
  </div>
  <ReviewDialog/>
  <dialog.ConfirmDialog/>
  <toasts.ToastList/>
}

view StorageNotice() {
  if desk.has_save_failed {
    <p class="alert danger" role="alert">
      "This browser has no room to save the year. You can go on working, but download the correction list before you close the page."
    </p>
  } else if desk.is_save_unreadable {
    <p class="alert danger" role="alert">
      "The year that was saved here couldn’t be read, so this is the sample."
    </p>
  }
}
