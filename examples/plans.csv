plan,pine,oak
quick,1,1
balanced,1,2
careful,3,2
pine only,4,0
