> get bob 7
     4  bob get 7: path 0, found nothing
> put ann {1..13} old
    12  ann put 1 "old": path 0, found nothing
    17  ann put 2 "old": path 0, found nothing
    19  bucket 0 overflows
    20  ann put 3 "old": path 0, found nothing
    23  bucket 0 splits, and new bucket 1 gets 1 3
    30  ann put 4 "old": path 0, found nothing
    36  bucket 1 overflows
    37  ann put 5 "old": path 0 -> 1, found nothing, corrected from (level 0, next 0) to (level 1, next 0)
    42  bucket 0 overflows
    45  bucket 0 splits, and new bucket 2 gets 2 6
    46  ann put 6 "old": path 0, found nothing
    54  bucket 1 splits, and new bucket 3 gets 3 7
    55  ann put 7 "old": path 1, found nothing
    63  ann put 8 "old": path 0, found nothing
    67  bucket 1 overflows
    72  ann put 9 "old": path 1, found nothing
    76  bucket 0 splits, and new bucket 4 gets 4
    78  bucket 2 overflows
    83  ann put 10 "old": path 0 -> 2, found nothing, corrected from (level 1, next 0) to (level 1, next 1)
    88  bucket 3 overflows
    91  bucket 1 splits, and new bucket 5 gets 5
    93  ann put 11 "old": path 1 -> 3, found nothing, corrected from (level 1, next 1) to (level 2, next 0)
    99  ann put 12 "old": path 0 -> 4, found nothing, corrected from (level 2, next 0) to (level 2, next 1)
   101  bucket 2 splits, and new bucket 6 gets 6
   105  ann put 13 "old": path 1 -> 5, found nothing, corrected from (level 2, next 1) to (level 2, next 2)
> get bob 7
   121  bob get 7: path 0 -> 3, found "old", corrected from (level 0, next 0) to (level 2, next 1)
> get bob 7
   125  bob get 7: path 3, found "old"

13 records in 7 buckets (level 2, next 3)

bucket    hash ends in  records
0                  000  8="old"
1                  001  1="old" 9="old"
2                  010  2="old" 10="old"
3 (next)            11  3="old" 7="old" 11="old"
4                  100  4="old" 12="old"
5                  101  5="old" 13="old"
6                  110  6="old"

client  believes           which is
bob     (level 2, next 1)  2 buckets too few
ann     (level 2, next 2)  1 bucket too few

> restart server 3; get bob 3
   125  server 3 goes down
   155  server 3 is back
   183  bob get 3: path 3, found "old"
> restart client ann
   183  client ann goes down
   213  client ann is back
> delete ann {8..13}; delete cat {1..4}
   216  bucket 0 underflows
   217  ann delete 8: path 0, found "old"
   219  bucket 6 rejoins bucket 2, which gets 6
   221  bucket 1 underflows
   225  ann delete 9: path 0 -> 1, found "old", corrected from (level 0, next 0) to (level 2, next 2)
   225  cat delete 1: path 0 -> 1, found "old", corrected from (level 0, next 0) to (level 2, next 2)
   230  bucket 5 rejoins bucket 1, which gets 5 13
   230  ann delete 10: path 2, found "old"
   231  cat delete 2: path 2, found "old"
   236  cat delete 3: path 3, found "old"
   236  ann delete 11: path 3, found "old"
   241  bucket 4 underflows
   242  ann delete 12: path 4, found "old"
   243  cat delete 4: path 4, found "old"
   244  bucket 4 rejoins bucket 0, which gets nothing
   248  bucket 0 underflows
   255  ann delete 13: path 5 -> 0 -> 1, found "old", corrected from (level 2, next 2) to (level 2, next 0)
   255  bucket 3 rejoins bucket 1, which gets 7
> get bob 7
   279  bob get 7: path 3 -> 0 -> 1, found "old", corrected from (level 2, next 1) to (level 1, next 1)

3 records in 3 buckets (level 1, next 1)

bucket    hash ends in  records
0                   00  -
1 (next)             1  5="old" 7="old"
2                   10  6="old"

client  believes           which is
bob     (level 1, next 1)  up to date
ann     (level 2, next 0)  1 bucket too many
cat     (level 2, next 2)  3 buckets too many

overflows 6, splits 6, underflows 4, rejoins 4
messages 129, lost 1, repeated 0, restarts 2
