// The programs files that several subjects use. One that only a single subject needs is written out
// beside its tests.

pub const plain_file = """
  part_number,step,bend,orientation
  BRACKET,1,1,up/0
  BRACKET,2,3,up/180
  BRACKET,3,2,down/90
  CLIP,1,1,up/0
  """

pub const file_with_targets = """
  part_number,step,total_steps,bend,orientation,target_angle,tolerance
  BRACKET,1,3,1,up/0,90,0.5
  BRACKET,2,3,3,up/180,,
  BRACKET,3,3,2,down/90,135,1
  CLIP,1,1,1,up/0,45,0

  """
