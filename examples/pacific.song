# A plain little song sets out from the coast of Australia.
~3_ /4 /6 ~7_ .
!6 !6 \5 ~2__

Grande Terre: / > / /                     # sings every rise twice
Tonga:        ? ?) > a% b%                # turns endings upside down
Samoa:                                    # listens carefully
Niue:         ~_ > \' ~'-- /'++           # can't hold a long moan steady
Rarotonga:    ! > !1 !5 !9                # hears each click bounce
Moorea:       / / / / > ~8_ !9 c !1 \_++  # trips over a run of rises
Rapa Nui:     ?) > a \8 /2 \9 /3 ~9__     # can't leave a phrase without a flourish
