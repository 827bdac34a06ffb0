// The amateur radio bands.

// These are the bands of ADIF, the format in which logging programs exchange contacts, from the
// longest wavelength to the shortest. A band is a case and not a text, so that "20m" and "20M"
// can't each be given the same zone.
pub table Band | label: Str {
  m2190        | "2190m"
  m630         | "630m"
  m560         | "560m"
  m160         | "160m"
  m80          | "80m"
  m60          | "60m"
  m40          | "40m"
  m30          | "30m"
  m20          | "20m"
  m17          | "17m"
  m15          | "15m"
  m12          | "12m"
  m10          | "10m"
  m8           | "8m"
  m6           | "6m"
  m5           | "5m"
  m4           | "4m"
  m2           | "2m"
  m1_25        | "1.25m"
  cm70         | "70cm"
  cm33         | "33cm"
  cm23         | "23cm"
  cm13         | "13cm"
  cm9          | "9cm"
  cm6          | "6cm"
  cm3          | "3cm"
  cm1_25       | "1.25cm"
  mm6          | "6mm"
  mm4          | "4mm"
  mm2_5        | "2.5mm"
  mm2          | "2mm"
  mm1          | "1mm"
  submm        | "submm"
}

pub const band_count = Band.all.size

// Finds a band by its ADIF label, such as "20m" or "70CM".
pub fn Band.from_label(label: Str) -> Band? {
  // Each band is found by its own label and by nothing else, so no two bands share one.
  claim every band: Band { (result == band) == band.label.equals_no_case_ascii(label) }

  Band.all.first_where(band => band.label.equals_no_case_ascii(label))
}

pub proof fn bands_are_in_order() {
  claim every i, band in Band.all { Int(band) == i }
  claim every band: Band { Band.all[Int(band)] == band }
}
