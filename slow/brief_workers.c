// A master whose workers each live 2 to 5 ms, half of them with a second thread:
//     brief_workers FOLDER WORKERS
// Python forks too slowly for a run to meet one as it's reaped. It stops after five minutes.
#include <pthread.h>
#include <signal.h>
#include <stdio.h>
#include <stdlib.h>
#include <sys/wait.h>
#include <time.h>
#include <unistd.h>

static void do_nothing(int signal) {}

static void *stay(void *unused) {
  sleep(5);
  return NULL;
}

static void spawn(void) {
  int has_thread = rand() % 2, life = 2000 + rand() % 3000;
  if (fork() != 0) return;
  pthread_t thread;
  if (has_thread) pthread_create(&thread, NULL, stay, NULL);
  usleep(life);
  _exit(0);
}

int main(int count, char **arguments) {
  if (count != 3 || chdir(arguments[1]) != 0) return 2;
  signal(SIGHUP, do_nothing);
  FILE *pid_file = fopen("pid", "w");
  fprintf(pid_file, "%d\n", getpid());
  fclose(pid_file);

  for (int i = 0; i < atoi(arguments[2]); i++) spawn();
  for (time_t end = time(NULL) + 300; time(NULL) < end;) {
    if (wait(NULL) > 0) spawn();
  }
}
