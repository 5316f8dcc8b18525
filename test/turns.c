// turns THREADS JOBS. The threads take turns at jobs of 1 ms, and all live until the last is done.
#include <pthread.h>
#include <semaphore.h>
#include <stdlib.h>
#include <time.h>
sem_t turn[999];
int threads, jobs;
long now() {
  struct timespec t;
  clock_gettime(CLOCK_THREAD_CPUTIME_ID, &t);
  return t.tv_sec * 1000000000 + t.tv_nsec;
}
void *work(void *id) {
  for (long i = (long)id;; sem_post(&turn[(i + 1) % threads])) {
    sem_wait(&turn[i]);
    for (long end = now() + 1000000; now() < end;) {}
    if (--jobs == 0) exit(0);
  }
}
int main(int argc, char **argv) {
  pthread_t t;
  threads = atoi(argv[1]), jobs = atoi(argv[2]);
  for (int i = 0; i < threads; i++) sem_init(&turn[i], 0, i == 0);
  for (long i = 1; i < threads; i++) pthread_create(&t, 0, work, (void *)i);
  work(0);
}
