Ò:ÔVÙ
x®ç¨¢:.ö;$3}œk‹ÅxS‰\~¢oA