# Looks for survivors of earlier runs. Then it leaves one process in its group, one outside it, and a
# line of three that each leave their parent's group. Last, it succeeds, crashes or hangs, as its
# argument says.
for pid in $(cat pids); do
  if [ -e "/proc/$pid" ]; then echo "$pid" >> survivors; fi
done
trap '' TERM
sleep 60 & echo $! >> pids
setsid sleep 60 & echo $! >> pids
echo $$ >> pids
: "$(setsid sh nest.sh 3 &)"  # This waits until all three have started.
case $1 in
  crash) kill -KILL $$ ;;
  hang) kill -STOP $$ ;;
esac
