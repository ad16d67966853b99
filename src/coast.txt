############################################################
############################################################
###########################.....############################
##########################.......###############.....#######
#########.....############.......##############.......######
########........#########........#############.........#####
#######..........########.........############.........#####
######............######..........###########..........#####
######............######...........##########...........####
#####..............####............####..###............####
####...............####.............###...##............####
###.................##..............##...................###
##..................##..............##...................###
#....................#.......##......#.......**.......*...##
....**......................####.............*........**..##
.....*........#..............##...........................##
..............#.....**........#.....**.....##...............
...............**....................*......#*..............
............................................................
............................................................
............................................................
............................................................
............................................................
............................................................
............................................................
............................................................
............................................................
............................................................
............................................................
............................................................
