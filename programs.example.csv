part_number,step,total_steps,bend,orientation,target_angle,tolerance
BRACKET,1,3,1,up/0,90,0.5
BRACKET,2,3,3,up/180,,
BRACKET,3,3,2,down/90,135,1
CLIP,1,1,1,up/0,45,0
