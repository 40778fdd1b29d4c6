áöEq|^!Ÿzù‹ÏïÎýËÄõo®RÑTM‘r9¬lÐ‚_kÀ