# Two short phrases set out from New Caledonia, and each island hears them whole.
~2_ /4 !6 !7 !8 .
/3 /5 ~8 \6_

Vanuatu:   ! !* > a                   # hears any string of clicks as one
Fiji:      (?*) > a<                  # sings every phrase backwards
Tonga:     (?*) > a .' a++            # repeats each phrase, a little higher
Niue:      ?* / ?* > c b_ a%          # swings a phrase around its last rise
Aitutaki:  /* ?) > a< b a             # can't leave a run of rises behind
Mangareva: .* > !1' !9'               # clicks through every pause
