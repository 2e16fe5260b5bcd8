import ./helpers { farm_with_eggs }

// Two spoonfuls that were given two thirds of what they needed for four days.
fn underfed_farm() -> Farm {
  var farm = farm_with_eggs(2)
  farm.order_eggs(1, 40)
  for _ in 0..5 {
    _ = farm.pick(farm.shortfall() * 2 / 3, none)
    farm.feed_rations()
    _ = farm.pass_night()
  }

  farm
}

test "the morning page has a row for each phase in a tray, and then the warnings" {
  expect morning(underfed_farm()).join("\n") == """

    == 6 May, year 1: 2,343 coppers ==
    Weather  18° dry today; then 20° dry, 17° dry, 14° dry
    Rooms    nursery A-B 25°, hall C-H 20°, loft I-J 24°, cellar K-L 18°
    Stoves   nursery 25° (12 today)
    Grove    121.7 kg in leaf, 21.7 kg to spare keeping 50%; health 86%
    Eggs     1 spoonful on 10 Jun
    Leaves   0 g in the basket, 4 g more needed; you can pick 20.0 kg
      Tray           Worms  Doing           Days  Silk      Full  Ration  Laid
      A     nursery  1,223  eating (1st)       4  61% fine   16%     4 g
                       777  molting to 2nd     4  fine
    ! Out of step: A. Leaves smother the molting worms, and the rest go hungry
      without them. You can sort them, or make them fast.
    ! Starving: A. The weakest will soon die.
    """
}

test "the trees' page shows what picking has done" {
  var farm = Farm.new(1)
  _ = farm.pick(15_000_000, 0)
  expect trees(farm)[..3].join("\n") == """
      Tree   Leaves  Crown              Spare   Daily  Roots
         1   5.8 kg    14%  #.........    0 g  +284 g    85%  draining its roots
         2  16.7 kg    52%  #####.....  640 g  +610 g    85%  thriving
    """
}

test "the ledger lists every batch" {
  expect ledger(underfed_farm()).join("\n") == """
      Batch  Year   Hatch   Eggs  Died  Given  Fine  Fair  Poor   Sold for
          1     1   2 May  2,000     0      0     0     0     0  (rearing)
          2     1  10 Jun  1,000     0      0     0     0     0  (ordered)
    """
}
