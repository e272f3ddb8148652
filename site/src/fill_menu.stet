// Links to each of a silo's fills, newest first.
import icons { Icon }
import locale
import widgets/menus { Menu, MenuLink }
import ../../src/stock { Report }

pub view FillMenu(report: Report) {
  <Menu aria-label="Fills" class="ghost">
    view label() {
      <Icon name={icons.history}/> "Fill {report.basis.fill_number} of {report.fills.size}"
    }
    for i, began in reverse report.fills key i {
      // The present fill has no number in its address, since an emptying or a take-back changes
      // that.
      <MenuLink
        href={
          if i + 1 == report.fills.size {
            "/silos/{report.silo.id}"
          } else {
            "/silos/{report.silo.id}?fill={i + 1}"
          }
        }
      >
        if began is some(moment) {
          "Fill {i + 1}, from {locale.moment_date(moment)}"
        } else {
          "Fill 1"
        }
      </MenuLink>
    }
  </Menu>
}
