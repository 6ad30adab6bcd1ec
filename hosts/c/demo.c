// Runs both ends in one process, over a line that drops bytes during the middle third of the file.
#include <stdio.h>
#include <stdlib.h>
#include <string.h>
#include "kermit.h"

enum { FILE_SIZE = 90000 };
static uint8_t original[FILE_SIZE], stored[FILE_SIZE];
static size_t stored_size;

// Returns what the other end would see of a packet. The event is good until the next call.
static kermit_Event carry(kermit_U8List packet) {
  static uint8_t line[10000];
  bool is_noisy = stored_size / (FILE_SIZE / 3) == 1;
  size_t size = 0;
  for (size_t at = 0; at < packet.size; at++) {
    if (!is_noisy || rand() % 1000 != 0) line[size++] = packet.data[at];
  }
  if (size == 0) return (kermit_Event){.kind = kermit_Event_timeout};
  return (kermit_Event){.kind = kermit_Event_packet, .packet = {line, size}};
}

static kermit_Step accepted(kermit_StepOrRefusal result) {
  if (result.kind != kermit_StepOrRefusal_ok) abort();
  return result.ok;
}

int main(void) {
  for (size_t at = 0; at < FILE_SIZE; at++) original[at] = (uint8_t)rand();

  kermit_Settings settings = kermit_default_settings();
  settings.max_packet_length = 1000;  // Two ends of this library can shorten a long packet that fails.
  kermit_Sender sender;
  kermit_Receiver receiver;
  kermit_Sender_new(&settings, &sender);
  kermit_Receiver_new(&settings, &receiver);

  bool is_begun = false, is_supplied = false, is_complete = false;
  size_t next_report = 0;
  kermit_Event answer = {.kind = kermit_Event_timeout};
  for (;;) {
    // The sender's status says which call it needs.
    kermit_Status status = kermit_Sender_status(&sender);
    uint8_t need = status.kind;
    kermit_drop_Status(&status);

    kermit_Step sent;
    if (need == kermit_Status_needs_start) {
      sent = accepted(kermit_Sender_start(&sender));
    } else if (need == kermit_Status_needs_file) {
      kermit_Bytes name = {(const uint8_t *)"CORE.BIN", 8};
      sent = accepted(is_begun ? kermit_Sender_finish(&sender) : kermit_Sender_begin_file(&sender, name));
      is_begun = true;
    } else if (need == kermit_Status_needs_data) {
      kermit_Bytes bytes = {original, FILE_SIZE};
      sent = accepted(is_supplied ? kermit_Sender_end_file(&sender) : kermit_Sender_supply(&sender, bytes));
      is_supplied = true;
    } else if (need == kermit_Status_needs_event) {
      sent = kermit_Sender_handle(&sender, &answer);
    } else {
      break;
    }

    // The receiver's step says what to store, and then what to answer.
    if (sent.packet.size > 0) {
      kermit_Event event = carry(sent.packet);
      kermit_Step received = kermit_Receiver_handle(&receiver, &event);
      if (received.file.kind == kermit_FileAction_store) {
        if (received.file.store.size > FILE_SIZE - stored_size) abort();
        memcpy(stored + stored_size, received.file.store.data, received.file.store.size);
        stored_size += received.file.store.size;
      }
      is_complete |= received.file.kind == kermit_FileAction_complete;
      answer = carry(received.packet);
      kermit_drop_Step(&received);
    }
    kermit_drop_Step(&sent);

    if (stored_size >= next_report) {
      printf("%5zu bytes stored, in packets of up to %d\n", stored_size, (int)kermit_Sender_data_size(&sender));
      next_report += FILE_SIZE / 9;
    }
  }

  kermit_drop_Sender(&sender);
  kermit_drop_Receiver(&receiver);
  bool is_intact = is_complete && stored_size == FILE_SIZE && memcmp(original, stored, FILE_SIZE) == 0;
  puts(is_intact ? "The file arrived intact." : "The file didn't arrive intact.");
  return is_intact ? 0 : 1;
}
