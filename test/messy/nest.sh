# Becomes a line of as many processes as its argument says, each outside its parent's group.
echo $$ >> pids
if [ "$1" -gt 1 ]; then setsid sh nest.sh $(($1 - 1)) & fi
exec sleep 60 > /dev/null
