# The ranges that you're permitted to use, in MHz
permit: 606 to 614, 863 to 865

# The channels that each microphone can tune to
mic Thandi: 606 to 630 step 25 kHz
mic Sipho: 863.1, 863.9, 864.5
mic Lerato: 863.1, 863.9, 864.5
mic Narrator: 863.5

# Who is switched on in each scene
scene Opening: Narrator, Thandi
scene Finale: Thandi, Sipho, Lerato, Narrator
