// A mainframe's billing run, as it wrote it, and the replacement's.
import test_tabs { BrowserTab, open_tab }

pub const copybook = """
  000100 01  BILL-REC.
  000200*    ONE FOR EACH ACCOUNT
  000300     05  BL-ACCT        PIC 9(4).
  000400     05  BL-PLAN        PIC X VALUE 'H'.
  000500         88  BL-FARM    VALUE 'F'.
  000600     05  FILLER         PIC XX.
  000700     05  BL-AMOUNTS.
  000800         10  BL-USAGE   PIC 9(4).
  000900         10  BL-RATE    PIC V9(4).
  001000         10  BL-CHARGE  PIC 9(4)V99.
  001100         10  BL-ADJ
  001200                        PICTURE IS S9(3)V99.
  001300     05  BL-ENDS        PIC 9(8).
  """

pub const old_output = """
  HDR20270108
  1001F  120414960180120125}20270630
  1002H  091314370131200000\{00000000
  1003F  000714370001010033C20281231
  1004H  250009120228000400P20270131
  1005H  03332105007010     20290228
  1006F  185009120168720082520270930
  TRL000006
  """

pub const new_output = """
  account,plan,usage,rate,charge,adj,ends
  1001,F,1204,0.1496,180.11,12.50,2027-06-30
  1002,H,913,0.1437,131.19,0.00,
  1003,F,7,0.1437,1.00,3.33,2028-12-31
  1004,H,2500,0.0912,228.00,40.07,2027-01-31
  1005,H,333,0.2105,70.09,,2029-02-28
  1006,F,1850,0.0912,168.72,8.25,2027-09-30
  """

pub const copybook_field = "Old output’s copybook"

// Fills in the form, and skips the old output's header and trailer.
pub fn fill_in() -> BrowserTab {
  tab = open_tab("/")
  tab.paste("Old system’s output", old_output)
  tab.paste("New system’s output", new_output)
  tab.click("Read the old output by a copybook")
  tab.paste(copybook_field, copybook)
  skip(tab, "1")
  tab
}

pub fn skip(tab: BrowserTab, count: Str) {
  for end in ["top", "bottom"] {
    tab.type("Lines to skip at the {end} of the old output", count)
  }
}
