½äieð=·G`=œ$6°Í¸.xy‘7ww ŒL-?ù