$timescale 1ns $end
$scope module top $end
$var wire 1 ! clk $end
$var wire 2 " op [1:0] $end
$var wire 8 # b [7:0] $end
$upscope $end
$enddefinitions $end
#0
$dumpvars
0!
b1 "
b0 #
$end
#5
1!
