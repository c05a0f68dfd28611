import ./asides { AsideKind }
import ./helpers { pick }
import ./mentions { Form, Shape }
import ./money { Style }
import ./reading { Reading }
import ./restyling { restyle }
import ./writing { as_figure, write }

// ISO 4217, without INR, the everyday words ALL and TOP, and the initials BOB, SVC and DOP.
const iso_codes = word_list("""
  AED AFN AMD AOA ARS AUD AWG AZN BAM BBD BDT BHD BIF BMD BND BOV BRL BSD BTN BWP BYN BZD CAD
  CDF CHE CHF CHW CLF CLP CNY COP COU CRC CUP CVE CZK DJF DKK DZD EGP ERN ETB EUR FJD FKP GBP
  GEL GHS GIP GMD GNF GTQ GYD HKD HNL HTG HUF IDR ILS IQD IRR ISK JMD JOD JPY KES KGS KHR KMF KPW
  KRW KWD KYD KZT LAK LBP LKR LRD LSL LYD MAD MDL MGA MKD MMK MNT MOP MRU MUR MVR MWK MXN MXV MYR
  MZN NAD NGN NIO NOK NPR NZD OMR PAB PEN PGK PHP PKR PLN PYG QAR RON RSD RUB RWF SAR SBD SCR SDG
  SEK SGD SHP SLE SOS SRD SSP STN SYP SZL THB TJS TMT TND TRY TTD TWD TZS UAH UGX USD USN UYI
  UYU UYW UZS VED VES VND VUV WST XAD XAF XAG XAU XBA XBB XBC XBD XCD XCG XDR XOF XPD XPF XPT XSU
  XTS XUA XXX YER ZAR ZMW ZWG
  """)

const names_in_full: List<Text> = [
  "US Dollars",
  "U.S. dollars",
  "Dollars",
  "Hong Kong Dollars",
  "New Zealand Dollars",
  "Euro",
  "EUROS",
  "Pounds Sterling",
  "British pounds",
  "Japanese Yen",
  "Chinese Yuan",
  "Renminbi",
  "Swiss Francs",
  "UAE Dirhams",
  "Saudi Riyals",
  "Qatari Riyals",
  "Omani Rials",
  "Kuwaiti Dinars",
  "Thai Baht",
  "Malaysian Ringgit",
  "South African Rand",
  "Korean Won",
  "Russian Roubles",
  "Bangladeshi Taka",
  "Pakistani Rupees",
  "Pakistan Rupees",
  "Nepal rupees",
  "Sri Lanka Rupees",
  "MAURITIUS RUPEES",
]

const foreign_layouts: List<Text> = [
  "CURRENCY SUM",
  "CURRENCY: SUM",
  "CURRENCY:- SUM",
  "(CURRENCY SUM Only)",
  "SUM CURRENCY",
  "(SUM CURRENCY Only)",
  "Net amount in words: CURRENCY SUM Only",
  "Amount in figures: SUM CURRENCY",
]

// The sum is set between two rupee amounts, which have to be read and restyled as ever.
fn expect_to_be_left_alone(sum: Str, numbers: Int = 1) {
  for (from, to) in [(Style.indian, Style.international), (Style.international, Style.indian)] {
    letter = between_rupees(sum, from)
    reading = Reading(letter)
    expect (sum, reading.entries.map(entry => entry.verdict()))
      == (sum, [:alone(5_00_000_00), :alone(2_25_000_00)])
    expect (sum, reading.asides.map(aside => aside.kind))
      == (sum, List.filled(numbers, AsideKind.foreign))
    expect restyle(letter, to) == between_rupees(sum, to)
  }
}

fn between_rupees(sum: Str, style: Style) -> Text {
  tax = as_figure(2_25_000_00, style).replace("₹", "")
  "We hold {as_figure(5_00_000_00, style)}, and sent {sum}\n{tax} is the tax."
}

test "a sum in any other currency, however it's written, is never rupees or restyled" (
  units: u32,
  form: Form,
  style: Style,
  drawn: u8,
) {
  sum = write(Int(units) * 100, Shape { form, casing: :title }, style)
  for currency in [pick(iso_codes, drawn), pick(names_in_full, drawn)] {
    for layout in foreign_layouts {
      expect_to_be_left_alone(layout.replace("SUM", sum).replace("CURRENCY", currency))
    }
  }
}

const ranges: List<Text> = [
  "LOW to HIGH",
  "from LOW up to HIGH",
  "LOW - HIGH",
  "LOW – HIGH",
  "between LOW and HIGH",
]

test "nor is the second end of a foreign range" (
  one: u16,
  other: u16,
  form: Form,
  style: Style,
  drawn: u8,
) {
  shape = Shape { form, casing: :title }
  low = write((1 + Int(one)) * 1_00_000_00, shape, style)
  high = write((1 + Int(other)) * 1_00_000_00, shape, style)
  for currency in [pick(iso_codes, drawn), pick(names_in_full, drawn)] {
    for range in ranges {
      for first in ["{currency} {low}", "{low} {currency}"] {
        sum = range.replace("LOW", first).replace("HIGH", high)

        // Some ranges in words also make sense as one number.
        numbers = Reading(sum).asides.size
        expect (sum, numbers is 1 | 2) == (sum, true)
        expect_to_be_left_alone(sum, numbers)
      }
    }
  }
}

test "however its ends are joined or marked" {
  range = each(
    "US$2 million-3 million",
    "$2,000,000—3,000,000",
    "EUR2 million to\n3 million",
    "between US$ 2 million and 3 million",
    "USD 2 million (approx.) to 3 million",
    "USD 2 lakh to 3 Cr",
  )
  expect_to_be_left_alone(range, numbers: 2)
}

test "but rupees that only come after a foreign sum, or a country, are still rupees" {
  letter = each(
    "USD 2 million and 3 million",
    "USD 2 million to Rs. 3 million",
    "USD 2 million to Rao, 3 million",
    "USD 2 million\n- 3 million",
    "USD 2 million\t-\t3 million",
    "USD 2 million to\n\n3 million",
    "remit to Nepal Rs. 30,00,000",
    "remit to Pakistan 30,00,000",
    "30,00,000 Mauritius branch",
    "Colombo, Sri Lanka\nRupees Thirty Lakh Only",
  )
  expect Reading(letter).entries.map(entry => entry.verdict()) == [:alone(30_00_000_00)]
}

expect Reading("₹2 crore (USD 240,000) to 3 crore").entries.size == 2

test "every code and name is known on either side" {
  for currency in iso_codes + names_in_full {
    for sum in ["1,500,000", "2.5 million", "Two Million"] {
      expect_to_be_left_alone("({currency} {sum} Only)")
      expect_to_be_left_alone("({sum} {currency} Only)")
    }
  }
}

test "so is the sign of each currency that's known by name" {
  for sign in "$€£¥₩₦₱₽₺₪฿৳".chars {
    for sum in ["1,500,000", "2.5 million"] {
      expect_to_be_left_alone("({sign}{sum})")
      expect_to_be_left_alone("({sum} {sign})")
    }
  }
}

test "a code in brackets marks the sum after it" {
  expect_to_be_left_alone("Amount (QAR): 1,250,000")
}

test "a foreign figure that's shaped like a reference still marks its words" {
  reading =
    Reading("{each("QAR 125000000", "QAR125,000,000")} (One Hundred Twenty-Five Million Only)")
  expect reading.entries == [] and reading.asides.map(aside => aside.kind) == [:foreign, :foreign]
}

test "rupees on either side of a bank's initials are listed and restyled" (
  lakhs: u16,
  form: Form,
  from: Style,
  to: Style,
) {
  value = (1 + Int(lakhs)) * 1_00_000_00
  shape = Shape { form, casing: :title }
  for bank in ["BOB", "SVC", "DOP", "SBI", "PNB"] {
    for layout in foreign_layouts.map(layout => layout.replace("CURRENCY", bank)) {
      letter = layout.replace("SUM", write(value, shape, from))
      expect (letter, Reading(letter).entries.map(entry => entry.verdict()))
        == (letter, [:alone(value)])
      expect restyle(letter, to).lower_ascii()
        == layout.replace("SUM", write(value, shape, to)).lower_ascii()
    }
  }
}

test "another country's rupees don't take in the figure on the next line" {
  expect_to_be_left_alone("5 lakh {each("Pakistani", "Sri Lanka")} Rupees")
}

test "a dash may follow another country's rupees, as it may any currency" {
  expect_to_be_left_alone("{each("Pakistani", "Nepal", "Sri Lanka")} Rupees - 5,00,000")
}
