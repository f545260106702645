// A mainframe's billing run, as it wrote it, and the replacement's.

pub const copybook = """
  000100 01  BILL-REC.
  000200*    ONE FOR EACH ACCOUNT
  000300     05  BL-ACCT        PIC 9(4).
  000400     05  BL-PLAN        PIC X VALUE 'H'.
  000500         88  BL-FARM    VALUE 'F'.
  000600     05  FILLER         PIC XX.
  000700     05  BL-AMOUNTS.
  000800         10  BL-USAGE   PIC 9(4).
  000900         10  BL-RATE    PIC V9(4).
  001000         10  BL-CHARGE  PIC 9(4)V99.
  001100         10  BL-ADJ
  001200                        PICTURE IS S9(3)V99.
  001300     05  BL-ENDS        PIC 9(8).
  """
