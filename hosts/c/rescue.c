// A small transfer tool. It keeps the port, the files and the clock, and the library does the rest.
#define _DEFAULT_SOURCE
#include <ctype.h>
#include <errno.h>
#include <fcntl.h>
#include <inttypes.h>
#include <poll.h>
#include <search.h>
#include <signal.h>
#include <stdio.h>
#include <stdlib.h>
#include <string.h>
#include <sys/ioctl.h>
#include <sys/stat.h>
#include <termios.h>
#include <time.h>
#include <unistd.h>
#include "kermit.h"

static const char usage[] =
    "usage: rescue [OPTIONS] send PORT FILE...\n"
    "       rescue [OPTIONS] receive PORT FOLDER\n"
    "  -7          the line has parity, so ignore the eighth bit of what arrives\n"
    "  -8          the line carries all eight bits\n"
    "  -c WHEN     when to receive each packet twice under a weak check: never, auto (after damage) or always\n"
    "  -l LENGTH   the longest packet, from 20 to 9024; raise it from 94 on a clean line\n"
    "  -m CODE     the control character that begins a packet\n"
    "  -p          be a plain Kermit, with no shorter retries and no confirmation of terms\n"
    "  -r RETRIES  how many errors in a row to put up with\n"
    "  -s          when receiving, skip each file whose name was already taken in the folder\n"
    "  -t SECONDS  how long to wait for a packet\n";

static kermit_Settings settings;
static bool skips_taken_names;

// ---- The port and the clock ----

static struct {
  int fd;
  bool has_parity, is_lost;
  uint8_t input[4096];
  ssize_t size, at;
} port;

// Leaves the port's speed, parity and flow control as stty set them. It turns istrip off, since that
// would quietly spoil eight-bit data, and -7 does its job.
static bool open_port(const char *path) {
  port.fd = open(path, O_RDWR | O_NOCTTY);
  struct termios mode;
  if (port.fd < 0 || tcgetattr(port.fd, &mode) != 0) return false;
  mode.c_iflag &= INPCK | IGNPAR | IXON | IXOFF | IXANY;
  mode.c_oflag = mode.c_lflag = 0;
  mode.c_cc[VMIN] = 1;
  mode.c_cc[VTIME] = 0;
  return tcsetattr(port.fd, TCSANOW, &mode) == 0;
}

// An alarm only has to interrupt the call that's waiting.
static void wake(int signal) { (void)signal; }

static int bytes_queued(void) {
  int count;
  return ioctl(port.fd, TIOCOUTQ, &count) == 0 ? count : 0;
}

// Waits until the packet has left, so that a slow line doesn't use up the timeout.
static void send_packet(kermit_U8List packet) {
  int64_t stalls = 0;
  for (size_t at = 0; !port.is_lost;) {
    int queued = bytes_queued();
    alarm((unsigned)settings.timeout_seconds);
    ssize_t result = at < packet.size ? write(port.fd, packet.data + at, packet.size - at) : tcdrain(port.fd);
    bool has_failed = result < 0 && errno != EINTR;
    alarm(0);

    if (result == 0) return;
    if (result > 0) at += (size_t)result;
    if (has_failed) {
      port.is_lost = true;
    } else if (result > 0 || bytes_queued() < queued) {
      stalls = 0;
    } else if (stalls++ < settings.max_retries) {
      // Noise may have made an XOFF, or the line may have swallowed its XON. This pair undoes one.
      tcflow(port.fd, TCOOFF);
      tcflow(port.fd, TCOON);
    } else {
      tcflush(port.fd, TCOFLUSH);  // Or else closing the port would wait too.
      port.is_lost = true;
    }
  }
}

static int64_t now_ms(void) {
  struct timespec now;
  clock_gettime(CLOCK_MONOTONIC, &now);
  return (int64_t)now.tv_sec * 1000 + now.tv_nsec / 1000000;
}

// Returns -1 if the deadline passes or the line is lost.
static int read_byte(int64_t deadline) {
  if (port.at == port.size) {
    struct pollfd wait = {.fd = port.fd, .events = POLLIN};
    int64_t left = deadline - now_ms();
    if (port.is_lost || left <= 0 || poll(&wait, 1, (int)left) == 0) return -1;
    ssize_t size = read(port.fd, port.input, sizeof port.input);
    port.is_lost = size <= 0;
    if (port.is_lost) return -1;
    port.at = 0;
    port.size = size;
  }
  return port.input[port.at++] & (port.has_parity ? 127 : 255);
}

// What one character takes on the slowest line, at 50 baud.
enum { CHARACTER_MS = 200 };

// Passes over whatever comes before a mark, such as a prompt or noise, and times out `seconds` after
// `since`. The event is good until the next call.
static kermit_Event read_event(int64_t since, int64_t seconds) {
  static uint8_t line[10000];  // The longest packet, with room to spare.
  int64_t due = since + seconds * 1000, deadline = due;
  bool has_mark = false;
  for (size_t size = 0; size < sizeof line;) {
    int byte = read_byte(deadline);
    if (byte < 0) return (kermit_Event){.kind = kermit_Event_timeout};
    if (!has_mark && iscntrl(byte & 127)) {
      // What came before this may have been a packet that lost its mark, so it was heard out.
      size = 0;
      has_mark = byte == settings.mark;
      if (!has_mark) {
        deadline = due;
        continue;
      }
    }
    if (byte == settings.terminator) return (kermit_Event){.kind = kermit_Event_packet, .packet = {line, size}};
    line[size++] = (uint8_t)byte;

    // A packet gets the time that it takes to arrive, but can't save any up for a silence.
    int64_t latest = now_ms() + seconds * 1000;
    deadline = deadline + CHARACTER_MS < latest ? deadline + CHARACTER_MS : latest;
  }
  return (kermit_Event){.kind = kermit_Event_damaged};
}

// Prints a message of the library's, and frees it.
static void complain(const char *subject, kermit_Text message) {
  fprintf(stderr, "%s: %.*s\n", subject, (int)message.size, message.data);
  kermit_drop_Text(&message);
}

// Says why a transfer stopped, if it did, and frees its status.
static bool is_over(kermit_Status status) {
  bool is_stopped = status.kind == kermit_Status_stopped, is_finished = status.kind == kermit_Status_finished;
  if (is_stopped && port.is_lost) fputs("stopped: the port was lost\n", stderr);
  else if (is_stopped) complain("stopped", kermit_Problem_message(&status.stopped));
  kermit_drop_Status(&status);
  return is_stopped || is_finished;
}

// ---- Sending ----

typedef struct {
  char **paths;  // The files that are still to be begun, and then NULL.
  const char *path;
  FILE *file;
  int complete;
} Outgoing;

// Only a name is refused when the sender is asked for what its status says.
static kermit_Step accepted(kermit_StepOrRefusal result) {
  if (result.kind != kermit_StepOrRefusal_ok) abort();
  return result.ok;
}

static kermit_Step begin_next_file(kermit_Sender *sender, Outgoing *out) {
  while (*out->paths) {
    out->path = *out->paths++;
    out->file = fopen(out->path, "rb");
    if (!out->file) {
      perror(out->path);
      continue;
    }

    const char *slash = strrchr(out->path, '/'), *name = slash ? slash + 1 : out->path;
    kermit_StepOrRefusal result = kermit_Sender_begin_file(sender, (kermit_Bytes){(const uint8_t *)name, strlen(name)});
    if (result.kind == kermit_StepOrRefusal_ok) return result.ok;
    complain(out->path, kermit_Refusal_message(result.failed));
    fclose(out->file);
  }
  return accepted(kermit_Sender_finish(sender));
}

static kermit_Step supply_data(kermit_Sender *sender, Outgoing *out) {
  uint8_t chunk[16384];
  size_t size = fread(chunk, 1, sizeof chunk, out->file);
  if (size > 0) return accepted(kermit_Sender_supply(sender, (kermit_Bytes){chunk, size}));
  if (!ferror(out->file)) return accepted(kermit_Sender_end_file(sender));
  perror(out->path);
  return accepted(kermit_Sender_abandon_file(sender));
}

static kermit_Step next_sender_step(kermit_Sender *sender, Outgoing *out) {
  switch (kermit_Sender_status(sender).kind) {  // Only a stopped status has anything to free.
    case kermit_Status_needs_start: return accepted(kermit_Sender_start(sender));
    case kermit_Status_needs_file: return begin_next_file(sender, out);
    case kermit_Status_needs_data: return supply_data(sender, out);
    default: {
      kermit_Event event = read_event(now_ms(), kermit_Sender_timeout_seconds(sender));
      return port.is_lost ? kermit_Sender_cancel(sender) : kermit_Sender_handle(sender, &event);
    }
  }
}

// Returns whether every file was complete.
static bool send_files(char **paths, int count) {
  Outgoing out = {.paths = paths};
  kermit_Sender sender;
  kermit_Sender_new(&settings, &sender);
  tcflush(port.fd, TCIFLUSH);  // An answer that's already here was to some other offer.
  while (!is_over(kermit_Sender_status(&sender))) {
    kermit_Step step = next_sender_step(&sender, &out);
    if (step.file.kind != kermit_FileAction_nothing) {
      bool is_complete = step.file.kind == kermit_FileAction_complete;
      printf("%s %s\n", is_complete ? "complete" : "interrupted", out.path);
      out.complete += is_complete;
      fclose(out.file);
    }
    send_packet(step.packet);
    kermit_drop_Step(&step);
  }
  kermit_drop_Sender(&sender);
  return out.complete == count;
}

// ---- Storing one file ----

// A file is NAME.partial until it's complete, and stays so if it's interrupted.
typedef struct {
  int fd;  // -1 unless a file is being stored.
  char stem[200], name[220], partial[230];
} Incoming;

// Why a file couldn't be stored, or NULL if nothing went wrong.
typedef const char *Failure;

// A link that leads nowhere takes up its name too.
static bool is_taken(const char *name) {
  struct stat status;
  return lstat(name, &status) == 0;
}

// Makes the name safe to use in the current folder.
static void choose_stem(Incoming *in, kermit_U8List name) {
  strncpy(in->stem, "_", sizeof in->stem);
  for (size_t at = 0; at < name.size && at < sizeof in->stem - 1; at++) {
    uint8_t byte = name.data[at];
    in->stem[at] = isalnum(byte) || (at > 0 && (byte == '.' || byte == '-')) ? (char)byte : '_';
  }
}

static void number_name(Incoming *in, int number) {
  snprintf(in->name, sizeof in->name, number ? "%s.%d" : "%s", in->stem, number);
}

// Numbers the partial file if its name is taken, either by a whole file or by a partial one.
static Failure create_file(Incoming *in) {
  int number = 0;
  do {
    number_name(in, number++);
    snprintf(in->partial, sizeof in->partial, "%s.partial", in->name);
  } while (is_taken(in->name) || is_taken(in->partial));
  in->fd = open(in->partial, O_WRONLY | O_CREAT | O_EXCL, 0666);
  return in->fd < 0 ? strerror(errno) : NULL;
}

static Failure write_all(int fd, kermit_U8List bytes) {
  for (size_t at = 0; at < bytes.size;) {
    ssize_t written = write(fd, bytes.data + at, bytes.size - at);
    if (written <= 0) return strerror(errno);
    at += (size_t)written;
  }
  return NULL;
}

// **The file that was stored.** Fails unless this name is the open file's. No other file can get its
// inode while it's open.
static Failure check_same_file(int fd, const char *name) {
  struct stat own, named;
  if (fstat(fd, &own) != 0 || lstat(name, &named) != 0) return strerror(errno);
  bool is_same = named.st_dev == own.st_dev && named.st_ino == own.st_ino;
  return is_same ? NULL : "replaced by another file during the transfer";
}

// Takes the first name that's free. A link never replaces anything, as a rename would, but some file
// systems have no links.
static Failure give_final_name(Incoming *in) {
  Failure failure = check_same_file(in->fd, in->partial);
  if (failure) return failure;
  for (int number = 0;; number++) {
    number_name(in, number);
    if (link(in->partial, in->name) == 0) break;
    if (is_taken(in->name)) continue;
    return rename(in->partial, in->name) != 0 ? strerror(errno) : check_same_file(in->fd, in->name);
  }

  // The partial file may have been replaced just before the link was made.
  failure = check_same_file(in->fd, in->name);
  if (failure) {
    unlink(in->name);
    return failure;
  }
  return unlink(in->partial) != 0 ? strerror(errno) : NULL;
}

// ---- Receiving a batch ----

static struct {
  // **Nothing left out.** -s skips no file for these: the safe names so far, and those that files were given.
  void *used_names;
  bool has_interrupted_file, has_advised_of_copies, has_warned_of_eighth_bits;
} batch;

static int compare_names(const void *left, const void *right) { return strcmp(left, right); }

static bool is_used(const char *name) { return tfind(name, &batch.used_names, compare_names) != NULL; }

static void note_used(const char *name) {
  if (!skips_taken_names || is_used(name)) return;
  char *copy = strdup(name);
  if (!copy || !tsearch(copy, &batch.used_names, compare_names)) abort();
}

static bool should_skip(const char *stem) { return skips_taken_names && !is_used(stem) && is_taken(stem); }

static void advise_if_copies_are_needed(const kermit_Receiver *receiver) {
  if (batch.has_advised_of_copies || !kermit_Receiver_needs_two_copies(receiver)) return;
  fputs("note: asking for packets twice. If the old Kermit gives up, raise its retry limit.\n", stderr);
  batch.has_advised_of_copies = true;
}

static void warn_if_eighth_bits_are_at_risk(const kermit_Receiver *receiver) {
  if (batch.has_warned_of_eighth_bits || !kermit_Receiver_is_eighth_bit_at_risk(receiver)) return;
  fputs("warning: eighth bits may be lost. Turn on the old Kermit's eighth-bit prefix, "
        "or use -8 if the line carries all eight bits.\n", stderr);
  batch.has_warned_of_eighth_bits = true;
}

// Where some damage was caught, more may have passed a weak check.
static void warn_if_doubtful(const char *name, kermit_FileCounts counts) {
  if (counts.damaged == 0 || counts.taken_on_one_copy == 0) return;
  fprintf(stderr, "warning: %s: damaged packets %" PRIu64 ", taken on one copy %" PRIu64 "\n",
          name, counts.damaged, counts.taken_on_one_copy);
}

static Failure create_or_skip_file(kermit_Receiver *receiver, Incoming *in, kermit_U8List name) {
  choose_stem(in, name);
  bool skips = should_skip(in->stem);
  note_used(in->stem);
  if (!skips) return create_file(in);
  kermit_Receiver_skip_file(receiver);
  printf("skipped %s\n", in->stem);
  return NULL;
}

// Closes the file, and reports it under the name that it's left with.
static void close_file(Incoming *in, const char *outcome, const char *name) {
  close(in->fd);
  in->fd = -1;
  note_used(name);
  printf("%s %s\n", outcome, name);
}

static Failure complete_file(const kermit_Receiver *receiver, Incoming *in) {
  Failure failure = fsync(in->fd) != 0 ? strerror(errno) : give_final_name(in);
  if (failure) return failure;
  close_file(in, "complete", in->name);
  warn_if_doubtful(in->name, kermit_Receiver_file_counts(receiver));
  return NULL;
}

static void interrupt_file(Incoming *in) {
  close_file(in, "interrupted", in->partial);
  batch.has_interrupted_file = true;
}

// A skipped file still gets an outcome from the library, but nothing is being stored for it.
static Failure apply(kermit_Receiver *receiver, Incoming *in, kermit_FileAction action) {
  switch (action.kind) {
    case kermit_FileAction_open:
      warn_if_eighth_bits_are_at_risk(receiver);
      return create_or_skip_file(receiver, in, action.open);
    case kermit_FileAction_store: return write_all(in->fd, action.store);
    case kermit_FileAction_complete: return in->fd >= 0 ? complete_file(receiver, in) : NULL;
    case kermit_FileAction_interrupted:
      if (in->fd >= 0) interrupt_file(in);
      return NULL;
    default: return NULL;
  }
}

// Does what a step says about the file, and returns the step whose packet is to be sent. After a failure
// that's a cancel's, since the first one's packet would tell the sender that all was well.
static kermit_Step apply_or_cancel(kermit_Receiver *receiver, Incoming *in, kermit_Step step) {
  Failure failure = apply(receiver, in, step.file);
  if (!failure) return step;
  fprintf(stderr, "%s: %s\n", in->partial, failure);
  if (in->fd >= 0) interrupt_file(in);
  kermit_drop_Step(&step);
  return kermit_Receiver_cancel(receiver);
}

static kermit_Step next_receiver_step(kermit_Receiver *receiver) {
  kermit_Event event = read_event(now_ms(), kermit_Receiver_timeout_seconds(receiver));
  return port.is_lost ? kermit_Receiver_cancel(receiver) : kermit_Receiver_handle(receiver, &event);
}

// The sender repeats its last packet if the answer to that was lost. Its next batch is for another
// run, so an offer mustn't keep this one waiting.
static void answer_repeats(kermit_Receiver *receiver) {
  for (int64_t count = 0; count < settings.max_retries; count++) {
    int64_t since = now_ms();
    kermit_Event event;
    do {
      event = read_event(since, kermit_Receiver_timeout_seconds(receiver));
      if (event.kind == kermit_Event_timeout) return;
    } while (!kermit_Receiver_may_be_repeat(receiver, &event));
    kermit_Step step = kermit_Receiver_handle(receiver, &event);
    send_packet(step.packet);
    kermit_drop_Step(&step);
  }
}

// Returns whether the batch ended, with every file complete or skipped.
static bool receive_files(void) {
  Incoming in = {.fd = -1};
  kermit_Receiver receiver;
  kermit_Receiver_new(&settings, &receiver);
  while (!is_over(kermit_Receiver_status(&receiver))) {
    advise_if_copies_are_needed(&receiver);
    kermit_Step step = apply_or_cancel(&receiver, &in, next_receiver_step(&receiver));
    send_packet(step.packet);
    kermit_drop_Step(&step);
  }

  kermit_Status status = kermit_Receiver_status(&receiver);
  bool is_finished = status.kind == kermit_Status_finished;
  if (is_finished) answer_repeats(&receiver);
  kermit_drop_Status(&status);
  kermit_drop_Receiver(&receiver);
  return is_finished && !batch.has_interrupted_file;
}

// ---- The command line ----

static _Noreturn void exit_with_usage(void) {
  fputs(usage, stderr);
  exit(2);
}

// The library aborts on a setting that's out of range, so each is checked here.
static int64_t option_between(int64_t low, int64_t high) {
  char *end;
  long long number = strtoll(optarg, &end, 10);
  if (end == optarg || *end || number < low || number > high) exit_with_usage();
  return number;
}

static kermit_TwoCopies option_two_copies(void) {
  if (strcmp(optarg, "never") == 0) return kermit_TwoCopies_never;
  if (strcmp(optarg, "auto") == 0) return kermit_TwoCopies_auto;
  if (strcmp(optarg, "always") == 0) return kermit_TwoCopies_always;
  exit_with_usage();
}

// The port or a file would take the number of a standard stream that's closed, and get its messages.
static bool plug_closed_streams(void) {
  for (int fd = STDIN_FILENO; fd <= STDERR_FILENO; fd++) {
    if (fcntl(fd, F_GETFD) < 0 && open("/dev/null", O_RDWR) != fd) return false;
  }
  return true;
}

int main(int argc, char **argv) {
  if (!plug_closed_streams()) {
    perror("/dev/null");
    return 1;
  }

  settings = kermit_default_settings();
  for (int option; (option = getopt(argc, argv, "78c:l:m:pr:st:")) != -1;) {
    switch (option) {
      case '7': port.has_parity = true; break;
      case '8': settings.eighth_bit = kermit_EighthBit_if_asked; break;
      case 'c': settings.two_copies = option_two_copies(); break;
      case 'l': settings.max_packet_length = option_between(20, 9024); break;
      case 'm': settings.mark = (uint8_t)option_between(1, 31); break;
      case 'p': settings.allows_shorter_retries = settings.allows_confirmation = false; break;
      case 'r': settings.max_retries = option_between(0, INT32_MAX); break;
      case 's': skips_taken_names = true; break;
      case 't': settings.timeout_seconds = option_between(1, 94); break;
      default: exit_with_usage();
    }
  }

  char **words = argv + optind;
  int count = argc - optind;
  bool is_sending = count >= 3 && strcmp(words[0], "send") == 0;
  bool is_receiving = count == 3 && strcmp(words[0], "receive") == 0;
  bool is_line_unclear = port.has_parity && settings.eighth_bit != kermit_EighthBit_required;
  if (!(is_sending || is_receiving) || is_line_unclear || settings.mark == settings.terminator) exit_with_usage();

  setvbuf(stdout, NULL, _IOLBF, 0);
  sigaction(SIGALRM, &(struct sigaction){.sa_handler = wake}, NULL);
  if (!open_port(words[1])) {
    perror(words[1]);
    return 1;
  }
  if (is_receiving && chdir(words[2]) != 0) {
    perror(words[2]);
    return 1;
  }
  return (is_sending ? send_files(words + 2, count - 2) : receive_files()) ? 0 : 1;
}
