STPHAO U PHREU -D TP-R AEU SPERB AOUS PERPLT OPB HROT 1 2 PW*P H-F
SKWRAO KWRE KW-BG APBD TP-R RE SOEPB -G TP-PL final
-T STRAOET * HROT WAS PHRAT -D OPB KPA EL -PL KPA STRAOET TP-PL
STPHAO TKO -T POFRPB -S TPEUT TPH -T TPHORT SET PWABG H-F
