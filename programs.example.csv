part_number,step,total_steps,bend,orientation
BRACKET,1,3,1,up/0
BRACKET,2,3,3,up/180
BRACKET,3,3,2,down/90
CLIP,1,1,1,up/0
