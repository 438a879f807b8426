{
  "STPHAO": "{:speaker:THE CHAIR}",
  "SKWRAO": "{:speaker:MS. OKAFOR}",
  "TP-PL": "{.}",
  "H-F": "{?}",
  "KW-BG": "{,}",
  "KPA": "{-|}",
  "-D": "{^ed}",
  "-G": "{^ing}",
  "-S": "{^s}",
  "RE": "{re^}",
  "PW*P": "{&B}",
  "1": "1",
  "2": "2",
  "-T": "the",
  "AEU": "a",
  "APBD": "and",
  "AOUS": "use",
  "EL/-PL": "elm",
  "HROT": "lot",
  "KWRE": "yes",
  "OPB": "on",
  "PHREU": "apply",
  "PERPLT": "permit",
  "PHRAT": "plat",
  "POFRPB": "porch",
  "PWABG": "back",
  "SET": "set",
  "SET/PWABG": "setback",
  "SOEPB": "zone",
  "SPERB": "special",
  "SPERB/AOUS/PERPLT": "Special Use Permit",
  "STRAOET": "street",
  "TP-R": "for",
  "TPEUT": "fit",
  "TKO": "do",
  "TPH": "in",
  "U": "you",
  "WE": "we",
  "WAS": "was"
}
