name,wood,cut,width_mm,thickness_mm,front,back,joint,swell_room_mm,shrink_room_mm,measured_at_rh
left side,oak,flat,480,14,veneer,bare,fixed,0,0,55
top,walnut,rift,500,22,shellac,wax,fixed,0,0.5,55
backboard,pine,flat,300,8,bare,bare,floating,3,2,55
door panel,mahogany,quarter,340,9,shellac,shellac,floating,1.5,4,55
drawer side,oak,flat,180,10,bare,bare,floating,0.3,5,55
drawer bottom,oak,quarter,420,6,bare,bare,fixed,0,1.5,55
