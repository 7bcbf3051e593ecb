decision,entry_id,exit_id,id,plate
bill,r02,r06,,KL50 MNP
bill,r04,r10,,WX77 YHT
waive,r08,r12,,RT33 UVE
discard,,,r11,
