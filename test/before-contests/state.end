
1094933534 1726 7 2 1415
