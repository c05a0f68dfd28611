// Letters to try the page with. The firms and people in them are made up.

pub const settlement_advice = """
  Kaveri Payments Ltd
  Ref: KPL/SETT/2027/00125
  8 January 2027

  The Settlements Desk, Northgate Bank, London

  Dear Ms Okafor,

  In the cycle that closed on 31/12/2026 we cleared 3.2 lakh transactions for your bank, worth 2.5 crore in all.

  After set-off, we have paid ₹1,23,45,678.50 (Rupees One Crore Twenty-Three Lakh Forty-Five Thousand Six Hundred Seventy-Eight and Fifty Paise Only) to account 50100125000000, under UTR KPLN27008125000.

  We are holding Rs. 12,50,000/- (Rupees Twelve Lakh Fifty Thousand Only) against chargebacks until 15.02.2027. Your daily limit stays at ₹75 lakh.

  Yours sincerely,
  Meera Raghavan, Settlements
  """
