// Letters to try the page with. The firms and people in them are made up.

pub const settlement_advice = """
  Kaveri Payments Ltd
  Ref: KPL/SETT/2027/00125
  8 January 2027

  The Settlements Desk, Northgate Bank, London

  Dear Ms Okafor,

  In the cycle that closed on 31/12/2026 we cleared 3.2 lakh transactions for your bank, worth 2.5 crore in all.

  By channel (Rs. in lakh)
  UPI: 182.50
  IMPS: 70.25
  Less: refunds: 2.75
  Total: 250.00

  After set-off, we have paid ₹1,23,45,678.50 (Rupees One Crore Twenty-Three Lakh Forty-Five Thousand Six Hundred Seventy-Eight and Fifty Paise Only) to account 50100125000000, under UTR KPLN27008125000.

  We are holding Rs. 12,50,000/- (Rupees Twelve Lakh Fifty Thousand Only) against chargebacks until 15.02.2027. Your daily limit stays at ₹75 lakh.

  Yours sincerely,
  Meera Raghavan, Settlements
  """

pub const letter_with_slips = """
  Kaveri Payments Ltd
  Our ref: 12,50,000
  11 January 2027

  The Manager, Deccan Mercantile Bank, Pune

  Dear Mr Kulkarni,

  Cheque no. 004512, for Rs. 4,75,000/- (Rupees Forty-Seven Lakh Fifty Thousand Only), is enclosed.

  Gross settlement: Rs. 4,90,000
  Less: chargebacks: Rs. 12,500
  Less: fees: Rs. 3,400
  Net payable: Rs. 4,75,000

  Your London office has confirmed receiving INR 3,200,000 (Rupees Three Million Two Hundred Thousand Only), which is about USD 38,000. Fees of ₹1,18,00 remain unpaid.

  We expect to settle ₹2 to 3 crore in February 2027.

  Yours sincerely,
  Meera Raghavan, Settlements
  """

// Nothing is lost if such a letter is replaced.
pub fn is_blank_or_sample(letter: Str) -> Bool {
  letter.is_blank() or letter == settlement_advice or letter == letter_with_slips
}
