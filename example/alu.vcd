$timescale 1ns $end
$scope module top $end
$var wire 1 ! clk $end
$var wire 2 " op [1:0] $end
$var wire 8 # b [7:0] $end
$upscope $end
$enddefinitions $end
#0
$dumpvars
0!
b0 "
b101 #
$end
#5
1!
b1 "
b11001000 #
#10
0!
#15
1!
