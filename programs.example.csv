part_number,step,bend,orientation
BRACKET,1,1,up/0
BRACKET,2,3,up/180
BRACKET,3,2,down/90
CLIP,1,1,up/0
