// Shows and parts of pages that several of the command's tests share.

pub const trio = """
  permit: 606 to 614
  mic Ann: 606
  mic Bongani: 607
  scene Duet: Ann, Bongani
  scene Trio: Ann, Bongani, Cas
  scene Finale: Cas, Bongani, Ann
  """

pub const half_tuned = """
  permit: 863 to 865
  mic Ann: 863.1, 864.9
  mic Bo: 863.5, 864.3
  scene Duet: Ann, Bo
  now Ann: 863.1
  """

pub const distances =
  "Distances (kHz): direct 350, 2a-b 100, a+b-c 50, 3a-2b 50, a-b 50, 2a 50, 3a 50\n"

pub const advice = "Switch one off before the other goes on."

pub const kept_page = """
  CLEAN: every checked combination keeps its distance in every scene.

  Microphone  Set to (MHz)  Spares
  Ann         606.000       612.400
  Bo          610.700       -
  Cas         608.000       611.300
  A spare is clear only while every other microphone stays on its setting.

  Retunes: 1, the fewest for a clean plan.
    Bo: 607.000 to 610.700
  Kept: Ann, Cas

  Scene  Live  Result
  Trio      3  clean

  {distances}
  """
