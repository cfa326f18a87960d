import random
import ./amounts { Weight }
import ./model_pages { expect_pages }
import ./samples {
  add_weighed_lot, delivery, dispatched, random_remainders, random_season, remainders, to_tema,
  two_stages,
}
import ./sheet { Dispatch, Name }

fn page(depot: Sheet, lot: Size, tab: Size) -> Text {
  pages(depot, certification.judge(depot), lot)[tab].text
}

test "a weighed lot's makeup has its losses, and where it went" {
  expect page(two_stages(), 0, 0) == """
    LOT L1
    Certified

    Taken in                      200.00 kg
    Drying loss                     7.57 kg
    Unexplained loss                2.43 kg
    Weighed out at 7.5% moisture  190.00 kg
    Combined into L2              100.00 kg

    Taken from           Kg  Moisture   Dry kg
    D1 Ama Mensah    120.00     10.0%  108.000
    D2 Kofi Boateng   80.00     12.5%   70.000

    Traced to        Delivered   Certified   Dry kg   Share
    D1 Ama Mensah    2027-01-08  yes        106.635  60.67%
    D2 Kofi Boateng  2027-01-08  yes         69.115  39.33%
    Total                                   175.750

    """
}

test "a lot that's filling has a forecast, and is traced all the same" {
  expect page(two_stages(), 1, 0) == """
    LOT L2
    Not certified: it has uncertified cocoa from D3

    Taken in                         150.00 kg
    Expected loss in drying to 7.5%    0.27 kg
    Expected weight                  149.73 kg

    Taken from        Kg  Moisture  Dry kg
    D3 Yaw Owusu   50.00      8.0%  46.000
    L1            100.00      7.5%  92.500

    Traced to        Delivered   Certified   Dry kg   Share
    D1 Ama Mensah    2027-01-08  yes         56.124  40.52%
    D2 Kofi Boateng  2027-01-08  yes         36.376  26.26%
    D3 Yaw Owusu     2027-01-08  NO          46.000  33.21%
    Total                                   138.500

    """
}

test "a dispatch note has just the part of the lot that was sent" {
  var depot = two_stages()
  depot.dispatch(0, to_tema())
  expect page(depot, 0, 1) == """
    DISPATCH NOTE FOR LOT L1

    Date        2027-01-08
    From        Sefwi depot
    To          Tema warehouse
    Vehicle     GT 4821-26
    Net weight  90.00 kg
    Moisture    7.5%
    Status      Certified

    Traced to        Delivered   Certified  Dry kg   Share
    D1 Ama Mensah    2027-01-08  yes        50.511  60.67%
    D2 Kofi Boateng  2027-01-08  yes        32.739  39.33%
    Total                                   83.250

    Sent by ______________________    Received by ______________________

    """
}

test "a note sums up its traces in one line, and the makeup page lists each" {
  expect page(remainders(), 2, 1).contains("""
    Traced to               Delivered   Certified   Dry kg   Share
    D3 Kofi                 2027-01-08  yes          0.739   0.08%
    D4 Yaw                  2027-01-08  yes        924.260  99.92%
    Traces of 2 deliveries              yes          0.001   0.00%
    Total                                          925.000
    """)
  expect page(remainders(), 2, 0).contains("""
    D1 Ama     2027-01-08  yes          0.000   0.00%
    D2 Esi     2027-01-08  yes          0.000   0.00%
    D3 Kofi    2027-01-08  yes          0.739   0.08%
    D4 Yaw     2027-01-08  yes        924.260  99.92%
    Total                             925.000
    """)
}

test "an uncertified trace isn't hidden" {
  note = page(remainders(is_esi_certified: false), 2, 1)
  expect note.contains("Traces of 2 deliveries              NO ")
  expect note.contains("Not certified: it has uncertified cocoa from D2, by way of L1")
}

test set_traces_apart {
  [(0, 499), (1, 500)]         => ([(0, 499), (1, 500)], [])
  [(0, 499), (1, 500), (2, 0)] => ([(1, 500)], [(0, 499), (2, 0)])
}

test "a premium list has a line for each farmer to sign" {
  var depot = dispatched()
  expect premium_list(depot, 1, earnings.payout(depot, 1)) is none
  depot.set_premium(1, 1000)
  expect page(depot, 1, 2) == """
    PREMIUM FOR LOT L2
    GHS 1,000.00 from Tema warehouse

    Farmer         Dry kg   Share       GHS  Received
    Ama Mensah     55.775  40.52%    405.22  ____________
    Kofi Boateng   36.151  26.26%    262.65  ____________
    Yaw Owusu      45.714  33.21%    332.13  ____________
    Total         137.640          1,000.00

    """
}

test "farmers with nothing due share a line with no place to sign, unless there's only one" {
  var depot = remainders()
  depot.set_premium(2, 1000)
  expect page(depot, 2, 2).ends_with("""
    Farmer                       Dry kg   Share       GHS  Received
    Kofi                          0.739   0.08%      0.80  ____________
    Yaw                         924.260  99.92%    999.20  ____________
    2 farmers with nothing due    0.001   0.00%      0.00
    Total                       925.000          1,000.00

    """)

  depot.set_premium(2, 10_000)
  expect page(depot, 2, 2).ends_with("""
    Farmer   Dry kg   Share        GHS  Received
    Ama       0.000   0.00%       0.01  ____________
    Esi       0.000   0.00%       0.00  ____________
    Kofi      0.739   0.08%       7.99  ____________
    Yaw     924.260  99.92%   9,992.00  ____________
    Total   925.000          10,000.00

    """)
}

test "the line for farmers with nothing due isn't wrapped as a long name is" {
  var depot = Sheet.new()
  for at in 0..1001 { depot.add_delivery(delivery("Farmer {at}", 1, 7.5)) }
  add_weighed_lot(
    edit depot,
    List<(Source, Weight)>.filled_by(1001, at => (:delivery(at), 1)),
    1001,
  )
  depot.dispatch(0, Dispatch { ..to_tema(), premium: 0.01 })
  expect page(depot, 0, 2).lines().has("1000 farmers with nothing due  925.000  99.90%  0.00")
}

test "a long name is wrapped, and none of it is lost" {
  var depot = two_stages()
  depot.correct_delivery(2, delivery("Ɛsi Nyamekye Ofori-Atta Darko (passbook 0412)", 50, 8))
  text = page(depot, 1, 0)
  expect text.contains(
    "D3 Ɛsi Nyamekye Ofori-Atta  2027-01-08  yes         46.000  33.21%\n  Darko (passbook 0412)\n"
  )
}

test "no name puts a control character on a paper" {
  pasted: Name = "Tema\x1b[2J\x0c\u{202e}"
  var depot = two_stages()
  depot.correct_delivery(0, delivery(pasted, 120, 10))
  depot.dispatch(0, Dispatch { ..to_tema(), sender: pasted, buyer: pasted, vehicle: pasted })
  depot.set_premium(0, 100)
  text = page(depot, 0, each(0..3))
  expect text.chars.all(char => char == '\n' or not char.is_unsafe_to_print())
}

test "every page says what the model works out, in seasons that reach each kind of line" {
  set_time_limit(120s)
  var texts = List<Text>()
  for seed in 0..200 {
    var rng = random.new(u64.wrap(seed))
    (depot, model) = random_season(edit rng)
    texts += expect_pages(depot, model)
  }

  notes = texts.filter(text => text.starts_with("DISPATCH NOTE"))
  for words in ["Status      Certified", "by way of", "weighed out with more", "Unexplained gain"] {
    expect notes.count(text => text.contains(words)) >= 10
  }

  for words in ["PREMIUM", "is empty", "Expected weight", "Combined into", "Drying gain"] {
    expect texts.count(text => text.contains(words)) >= 10
  }
}

test "every page says what the model works out, when each lot takes the last one's remainder" {
  var texts = List<Text>()
  for seed in 0..100 {
    var rng = random.new(u64.wrap(seed))
    (depot, model) = random_remainders(edit rng)
    texts += expect_pages(depot, model)
  }

  notes = texts.filter(text => text.starts_with("DISPATCH NOTE"))
  expect notes.count(text => text.contains("Traces of") and text.contains("Unexplained gain")) >= 10
  expect notes.count(text => text.contains(" 0.000 ") and not text.contains("Traces of")) >= 10
  for words in ["with nothing due", " 0.00  ____"] {
    expect texts.count(text => text.contains(words)) >= 10
  }
}
