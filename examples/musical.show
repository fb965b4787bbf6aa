# An example. Enter the ranges that your own licence or venue permits.
#
# Only a signal's center has to be inside a range, and a signal is about 200 kHz wide. So each range
# is narrowed by 100 kHz at both ends, to keep the whole signal inside what's permitted.
permit Gap between TV stations: 606.1 to 613.9  # narrowed from 606 to 614
permit Licence-free: 863.1 to 864.9             # narrowed from 863 to 865
permit VHF: 173.8 to 175                        # narrowed from 173.7 to 175.1

# Units that tune in steps, from their lowest frequency
mic Thandi: 606 to 630 step 25 kHz
mic Sipho: 606 to 648 step 125 kHz
mic Lerato: 596 to 620 step 250 kHz
mic Pieter: 596 to 620 step 250 kHz

# Units with a few preset channels, or just one
mic Naledi: 863.1, 863.5, 863.9, 864.3, 864.9
mic Yusuf: 863.1, 863.5, 863.9, 864.3, 864.9
mic Narrator: 863.5
mic Band: 173.8, 174.1, 174.5, 175

scene Prologue: Narrator, Band
scene Taxi rank: Thandi, Sipho, Lerato, Naledi, Yusuf
scene The letter: Thandi, Pieter, Narrator
scene Finale: Thandi, Sipho, Lerato, Pieter, Naledi, Yusuf, Narrator, Band
