// Small runs that were worked by hand, for the tests of any subject.

// Worked by hand. The exact charges are 1.0059, 2.8740, 4.7421, 12.9330, 1.8681, 3.0177 and 0.8622.
// - The new system truncates the charge in 1 and 5, and that carries into their totals. It doesn't
//   in 6, which is the counterexample.
// - It loses the sign of the credit in 2, and that carries into the total too.
// - The payments in 3 and 4 are swapped, which cancels out and which no habit explains.
// - Only the old system has 8.
pub const old_bills = """
  ID|PLAN|USAGE|RATE|CHARGE|CREDIT|TOTAL|PAID
  01|B|7|0.1437|1.01|0.00|1.01|1.17
  02|A|20|0.1437|2.87|0.50-|2.37|9.41
  03|A|33|0.1437|4.74|0.00|4.74|7.39
  04|A|90|0.1437|12.93|0.00|12.93|3.26
  05|B|13|0.1437|1.87|0.00|1.87|5.83
  06|A|21|0.1437|3.02|0.35|3.37|8.08
  07|B|6|0.1437|0.86|0.00|0.86|6.62
  08|A|1|0.1437|0.14|0.00|0.14|0.55
  """

pub const new_bills = """
  id,plan,usage,rate,charge,credit,total,paid
  1,B,7,0.1437,1.00,0.00,1.00,1.17
  2,A,20,0.1437,2.87,0.50,3.37,9.41
  3,A,33,0.1437,4.74,0.00,4.74,3.26
  4,A,90,0.1437,12.93,0.00,12.93,7.39
  5,B,13,0.1437,1.86,0.00,1.86,5.83
  6,A,21,0.1437,3.02,0.35,3.37,8.08
  7,B,6,0.1437,0.86,0.00,0.86,6.62
  """

// Most of these bills have no adjustment.
pub const old_adjusted = """
  acct,charge,tax,adj,total
  1,120.00,9.63,,129.63
  2,45.50,3.11,,48.61
  3,310.25,27.90,-12.50,325.65
  4,78.10,4.05,,82.15
  5,64.00,7.77,,71.77
  6,205.40,11.32,-40.00,176.72
  7,19.99,2.46,,22.45
  8,150.75,6.18,8.25,165.18
  9,92.30,10.04,,102.34
  10,33.33,5.59,,38.92
  """

// The new system loses the signs of two adjustments, and that carries into their totals.
pub const new_adjusted =
  old_adjusted.replace("-12.50,325.65", "12.50,350.65").replace("-40.00,176.72", "40.00,256.72")

// README.md's example.
pub const old_example = """
  ACCT|USAGE|RATE|CHARGE|ADJ|PAID
  01|1204|0.1496|180.12|12.50-|50.00
  02|913|0.1437|131.20|0.00|75.00
  03|7|0.1437|1.01|3.33|20.00
  04|2500|0.0912|228.00|40.07-|90.00
  """

pub const new_example = """
  acct,usage,rate,charge,adj,paid
  1,1204,0.1496,180.11,12.50,50.00
  2,913,0.1437,131.19,0.00,20.00
  3,7,0.1437,1.00,3.33,75.00
  4,2500,0.0912,228.00,40.07,90.00
  """
