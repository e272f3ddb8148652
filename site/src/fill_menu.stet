// Links to each of a silo's fills, newest first.
import icons { Icon }
import locale
import widgets/menus { Menu, MenuLink }
import ../../src/stock { Report }

pub view FillMenu(report: Report) {
  <Menu aria-label="Fills" class="ghost">
    view label() {
      <Icon name={icons.history}/> "Fill {report.fill_number} of {report.all_fills.size}"
    }
    for fill in reverse report.all_fills {
      // The present fill has no number in its address, since an emptying or a take-back changes
      // that.
      <MenuLink
        href={
          if fill.number == report.all_fills.size {
            "/silos/{report.silo.id}"
          } else {
            "/silos/{report.silo.id}?fill={fill.number}"
          }
        }
      >
        if fill.began is some(moment) {
          "Fill {fill.number}, from {locale.moment_date(moment)}"
        } else {
          "Fill 1"
        }
      </MenuLink>
    }
  </Menu>
}
